.round-card { border-inline-start: 6px solid var(--hue); --gap: .6rem }
header { display: flex; flex-wrap: wrap; gap: 0 .75rem; align-items: baseline; justify-content: space-between }
h3 { font: 700 1.2rem var(--font-heading) }
h3 a { color: var(--hue) }
dl { display: grid; grid-template-columns: 1fr 1fr; gap: .75rem; margin: 0 }
dd { margin: 0; font-size: .85rem; color: var(--muted-foreground) }
dd b { font: 700 1.3rem var(--font-heading); color: var(--ink) }
.over { font-weight: 700; color: var(--moving) }
