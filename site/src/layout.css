.me { display: grid; text-align: end; max-width: min(20rem, 45vw); line-height: 1.2; white-space: normal; overflow-wrap: anywhere; font-weight: 600; color: inherit; text-decoration: none }
.me small { font-weight: 400; color: var(--muted-foreground) }
.heading { display: flex; flex-wrap: wrap; gap: .75rem; align-items: end; justify-content: space-between }
.round-tag { font-weight: 700; white-space: nowrap; color: var(--hue) }
.round-tag::before { content: ""; display: inline-block; margin-inline-end: .35em; border: .35em solid }
