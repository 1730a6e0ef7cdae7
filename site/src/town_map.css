polyline { fill: none; stroke-linecap: round; stroke-linejoin: round }
.curbs { stroke: var(--ink); stroke-width: 17 }
.roads { stroke: var(--plate); stroke-width: 15 }
.route { stroke: color-mix(in srgb, var(--hue) 32%, var(--plate)); stroke-width: 15 }
.street { font-size: 12.5px; font-weight: 700; letter-spacing: .07em; text-anchor: middle; text-transform: uppercase }
.door { fill: color-mix(in srgb, var(--hue) var(--tint, 50%), var(--plate)); stroke: var(--hue); stroke-width: 1.2 }

.river { fill: none; stroke: color-mix(in srgb, #4a90c2 20%, var(--plate)); stroke-width: 26 }
.green { fill: color-mix(in srgb, #6a9a4a 16%, var(--plate)) }
.minster { fill: none; stroke: var(--faint); stroke-width: 1.5 }
.place { font: italic 15px var(--font-caption); fill: var(--muted-foreground); text-anchor: middle }
.office path { fill: none; stroke: var(--plate); stroke-width: 1.8 }

/* On a phone, this keeps the zoom buttons off the streets. */
@media screen and (max-width: 40rem) {
  svg { box-sizing: content-box; padding-bottom: 2.5rem }
}
