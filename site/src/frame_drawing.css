.cabinet { fill: color-mix(in srgb, var(--hue) 22%, var(--plate)); stroke: var(--ink); stroke-width: 1.8 }
.index { font-size: 13px; font-weight: 700; text-anchor: middle; fill: var(--muted-foreground) }

.slot rect { fill: var(--plate); stroke: var(--ink); stroke-width: .8 }
.slot text { text-anchor: middle }
.slot path { fill: none; stroke: var(--faint); stroke-width: .8 }
.door-number { font-size: 16px; font-weight: 700 }
.code { font-size: 11.5px; letter-spacing: .04em }

.mark-none rect { fill: var(--paper) }
.mark-shifted rect { fill: light-dark(#fbe9b0, #54471f) }
.mark-moving rect { fill: var(--moving) }
.mark-moving text { fill: var(--plate) }
.outside rect { fill: var(--plate); stroke: var(--moving); stroke-width: 1.5; stroke-dasharray: 4 3 }
.outside text { fill: var(--moving) }
