.waiting a { display: grid; gap: .25rem; color: inherit; text-decoration: none }
.waiting a:hover { box-shadow: 3px 3px 0 var(--ink) }
.waiting h3 { margin: 0; font: 700 1.45rem var(--font-heading) }
.waiting b { display: flex; gap: .3rem; align-items: center; margin-top: .3rem; color: var(--moving) }
.steps { display: grid; gap: .4rem; margin: 0; padding-inline-start: 1.4rem; list-style: decimal }
.steps ::marker { font-weight: 700 }
