/* The walk is a line, with a dot for each of its parts. */
.order { display: grid; gap: .2rem; margin: 0 0 0 .3rem; padding: 0 0 0 .8rem; border: 0; border-inline-start: 2px solid var(--ink); border-radius: 0 }
.stop { margin: 0; position: relative; font-weight: 700 }
.stop::before { content: ""; position: absolute; inset: .35rem auto auto calc(-.8rem - 6px); border: 5px solid var(--ink); border-radius: 50% }
.gap { display: flex; gap: .5rem; align-items: center; width: 100%; min-height: 2.1rem; padding: .2rem .5rem; border: 1px dashed var(--faint); color: var(--muted-foreground); cursor: pointer }
.gap input { margin: 0 }
.gap b { margin-inline-start: auto; white-space: nowrap; color: var(--ink) }
.gap:hover { border-color: var(--ink) }
.gap:has(:checked) { border: 1px solid var(--moving); background: color-mix(in srgb, var(--moving) 9%, var(--plate)); font-weight: 700; color: var(--moving) }
