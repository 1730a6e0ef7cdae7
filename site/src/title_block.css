.title-block { display: grid; gap: 1px; background: var(--ink); border: 2px solid var(--ink); print-color-adjust: exact }
.particulars, .signatures { display: grid; gap: 1px; margin: 0; padding: 0; list-style: none }
.particulars { grid-template-columns: 2fr 2fr 1fr 1fr }
.signatures { grid-template-columns: repeat(3, minmax(0, 1fr)) }
.particulars > div, li, .note { margin: 0; padding: .5rem .75rem; background: var(--plate) }
.note { display: grid; gap: .4rem }
.note p { max-width: none; margin: 0; white-space: pre-line }
dd, li p { margin: .1rem 0 0 }
li[aria-current] { box-shadow: inset 0 -4px var(--moving) }
li[aria-current] .unsigned { font-weight: 700; color: var(--moving) }
.signed { font: italic 1.4rem/1.7rem var(--font-caption); color: light-dark(#1d3f8f, #a9c4ff) }
.unsigned { line-height: 1.7rem; color: var(--muted-foreground) }

@media screen and (max-width: 62rem) {
  .particulars { grid-template-columns: 1fr 1fr }
  .signed { font-size: 1.05rem }
  li .eyebrow { display: block; letter-spacing: 0; font-size: .7rem }
  li { padding-inline: .4rem }
}
