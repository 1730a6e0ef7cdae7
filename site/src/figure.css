figure { display: flex; flex-direction: column; gap: .6rem; margin: 0; padding: .75rem; background: var(--plate); border: 1px solid var(--ink); break-inside: avoid }
figure :global(svg[role=img]) { display: block; width: 100%; height: auto; font-family: var(--font-heading); fill: var(--ink) }
figcaption { padding-top: .5rem; border-top: 1px solid var(--faint); color: var(--ink) }
figcaption p { font: italic 1rem var(--font-caption) }
figcaption b { margin-inline-end: .3em; font: 700 1rem var(--font-heading); text-transform: uppercase }

.legend { display: flex; flex-wrap: wrap; gap: .25rem 1.1rem; margin: .4rem 0 0; padding: 0; list-style: none; font-size: .82rem; counter-reset: callout }
.legend li { display: flex; gap: .4em; margin: 0; align-items: baseline; counter-increment: callout }
.legend li::before { content: counter(callout); flex: none; width: 1.15rem; border: 1px solid; border-radius: 50%; font: 700 .75rem/1.05rem var(--font-heading); text-align: center }

.callout polyline { fill: none; stroke: var(--ink); stroke-width: 1.2 }
.callout circle { fill: var(--plate); stroke: var(--ink); stroke-width: 1.4 }
.callout .dot { fill: var(--ink); stroke: var(--plate); stroke-width: 1 }
.callout text { font-size: 15px; font-weight: 700; text-anchor: middle }
