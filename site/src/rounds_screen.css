.day { display: flex; gap: .6rem; align-items: center; white-space: nowrap }
