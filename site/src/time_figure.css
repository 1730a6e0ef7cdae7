svg { max-width: 40rem; margin-inline: auto }
.name { font-size: 14px; font-weight: 700; text-anchor: end; text-transform: uppercase }
rect { stroke: var(--ink); stroke-width: 1.2 }
.on-foot { fill: var(--hue) }
.at-doors { fill: color-mix(in srgb, var(--hue) 22%, var(--plate)) }
path { fill: none; stroke: var(--ink); stroke-width: 1 }
.total { font-size: 19px; font-weight: 700; text-anchor: middle; paint-order: stroke; stroke: var(--plate); stroke-width: 7px; stroke-linejoin: round }
.over .total { fill: var(--moving) }
.rule text { font-size: 13px; text-anchor: middle }
.target { stroke-dasharray: 9 3 2 3 }
.rule .target-name { text-anchor: start }
