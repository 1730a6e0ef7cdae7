/* Odd and even doors face each other across a dashed center line. */
.street { position: relative; display: grid; grid: auto auto / auto-flow minmax(0, 1fr); gap: 1.2rem .2rem }
.street::before { content: ""; position: absolute; inset: 50% 0 auto; border-top: 1px dashed var(--ink) }
button { display: block; min-width: 0; height: 2.4rem; border: 1px solid var(--ink); border-radius: 0; font: 700 1.05rem var(--font-heading); text-align: center; white-space: nowrap }
button[aria-pressed=true] { background: var(--moving); color: var(--plate) }
button:disabled { border-style: dashed; opacity: .45 }
