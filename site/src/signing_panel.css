.sum { display: grid; gap: .3rem; margin: 0; grid-template-columns: 1fr }
.sum > div { display: flex; gap: 1rem; align-items: baseline; justify-content: space-between }
.sum dd { margin: 0; font: 700 1.15rem var(--font-heading) }
.result { padding-top: .3rem; border-top: 1px solid var(--ink) }
.result dt { font-weight: 700; color: inherit }

.blocks { display: grid; gap: .5rem }
.blocks p, .blocks li { margin: 0 }
.blocks ul { display: grid; gap: .4rem; margin: 0; padding: 0; list-style: none }
.blocks a { font-weight: 700 }
.blocks small { display: block; color: inherit }
