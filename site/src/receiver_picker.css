fieldset { display: grid; gap: .35rem; margin: 0; padding: 0; border: 0 }
.receiver { display: flex; gap: .6rem; align-items: center; width: 100%; padding: .35rem .6rem; border: 1px solid var(--faint); cursor: pointer }
.receiver[hidden] { display: none }
.receiver:has(:checked) { border-color: var(--ink); background: var(--paper) }
.who { display: grid; flex: 1 }
b { white-space: nowrap }
