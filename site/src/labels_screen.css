.procedure { margin: 0; list-style: none; counter-reset: step }
.procedure > li { position: relative; margin: 0; padding: .9rem 0 .9rem 2.5rem; counter-increment: step }
.procedure > li + li { border-top: 1px solid var(--faint) }
.procedure > li::before { content: counter(step); position: absolute; left: 0; width: 1.6rem; background: var(--ink); color: var(--plate); font: 700 1.1rem/1.5rem var(--font-heading); text-align: center; print-color-adjust: exact }
h2 { margin: 0; break-after: avoid }
p { max-width: 52rem; margin: .3rem 0 .6rem }

.checklist { columns: 14.5rem; column-gap: 2rem; column-rule: 1px solid var(--faint); margin: 0; padding: 0; list-style: none }
.checklist li { margin: 0; break-inside: avoid }
label { display: flex; gap: .5rem; align-items: center; width: 100%; padding-block: .2rem }
label b { margin-inline-start: auto; white-space: nowrap; font-variant-numeric: tabular-nums }
label:has(:checked) { color: var(--muted-foreground); text-decoration: line-through }

@media print {
  .checklist { columns: 3; column-gap: 1rem; font-size: .75rem }
  label { padding-block: 0; font-size: inherit }
}
