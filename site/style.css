@import "stet/look";

/* The app is drawn as a workshop manual: ink on paper, with postal red for whatever moves. */
@palette { color: #b8291f; gray: warm; buttons: ink }

:root {
  --radius: 3px;
  --margin: clamp(1rem, 2.5vw, 2rem);
  --font-heading: "Arial Narrow", "Liberation Sans Narrow", "Roboto Condensed", sans-serif-condensed, sans-serif;
  --font-sans: "Helvetica Neue", Arial, "Liberation Sans", sans-serif;
  --font-caption: Georgia, "Liberation Serif", serif;
  --paper: light-dark(#f5f1e6, #171a1f);
  --plate: light-dark(#fffdf8, #1f242b);
  --ink: light-dark(#23211d, #e6e2d8);
  --faint: light-dark(#b9b2a2, #59616c);
  --moving: light-dark(#b8291f, #ff8a7a);
  --hue: var(--ink);
}

.round-1 { --hue: light-dark(#77509f, #bd9fe0) }
.round-2 { --hue: light-dark(#2f7650, #7cc79b) }
.round-3 { --hue: light-dark(#2563a8, #85b7ef) }
.round-4 { --hue: light-dark(#93650d, #e0b65e) }
.moving { --hue: var(--moving); --tint: 100% }
.faded { --hue: var(--faint); --tint: 0% }

html, body, .shell { background: var(--paper) }
.shell > header { padding-inline: max(var(--margin), (100% - 90rem) / 2 + var(--margin)); background: var(--plate); border-top: 4px solid var(--moving); border-bottom: 1px solid var(--ink) }
.shell > main { width: 100%; max-width: 90rem; margin-inline: auto; padding: 1.5rem var(--margin) 3rem; background: none; --gap: 1.25rem }
.shell > main > * { --gap: .75rem }
.brand { font: 700 1.2rem var(--font-heading); text-transform: uppercase; letter-spacing: .04em }

/* A name or a reason may be one long word. A table scrolls instead, so its columns stay readable. */
.shell > main, dialog { overflow-wrap: anywhere }
table { overflow-wrap: normal }

h1 { font-size: 2.1rem; font-weight: 700; line-height: 1.1; letter-spacing: 0 }
h2 { font: 700 1.2rem var(--font-heading); text-transform: uppercase; letter-spacing: .05em }
.eyebrow { font: 700 .8rem var(--font-heading); text-transform: uppercase; letter-spacing: .09em; color: var(--muted-foreground) }

.panel { --background: var(--plate); padding: 1rem; background: var(--plate); border: 1px solid var(--ink) }
.panel > p { margin-block: 0 }
.panel.urgent { border-top: 4px solid var(--moving) }

/* A narrow column for the controls, beside a wide one for the figures. */
.workbench { display: grid; gap: 1.25rem; grid-template-columns: minmax(0, 1fr); align-items: start }
.pair { display: grid; gap: 1rem; grid-template-columns: repeat(auto-fit, minmax(min(21rem, 100%), 1fr)) }
@media screen and (min-width: 62rem) {
  .workbench { grid-template-columns: 21.5rem minmax(0, 1fr) }
}

@media print {
  :root { --paper: white; --plate: white }
  .pair { grid-template-columns: 1fr 1fr }
  .screen-only, .shell > header { display: none }
}

.sign-in { width: 100%; max-width: 24rem; margin-inline: auto }
.signed-out { visibility: hidden }
.sign-in-again { width: 26rem; border: 0; background: none; box-shadow: none }
.sign-in-again[open] { display: grid; gap: 1rem }
.sign-in-again > .row { order: -1 }
.sign-in-again::backdrop { background: var(--paper) }
fieldset[name=code] { display: contents }
