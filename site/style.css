@import "stet/look";

@palette { color: #ff5fa8 }

:root {
  --night: #0b0a18;
  --pink: #ff5fa8;
  --cyan: #6ff3ea;
  --amber: #ffc861;
  --paper: #f3ead3;
  --ink: #241d2b;
  --font-mono: ui-monospace, "Cascadia Mono", Menlo, Consolas, "DejaVu Sans Mono", monospace;
  --font-label: "Arial Narrow", "Liberation Sans Narrow", "Roboto Condensed", Arial, sans-serif;
}

body { background: var(--night) }

main {
  display: grid;
  grid-template: "street" clamp(19rem, 100dvh - 15rem, 126vw) "deck" auto "paper" auto / minmax(0, 1fr);
  background: var(--night);
  outline: none;
}

@media (min-width: 60rem) and (min-aspect-ratio: 4 / 3) {
  main { grid-template: "street" minmax(0, 1fr) "deck" auto / minmax(0, 1fr); height: max(100dvh, 26rem) }
}

/* Each layer of the street is a picture of its own, so the still ones are never painted again. */
.street { grid-area: street; position: relative; overflow: hidden; user-select: none }
.street > svg { position: absolute; inset: 0; width: 100%; height: 100%; max-width: none }

/* On a phone that's sideways, the street stays put, and the rest scrolls beside it. */
@media (width < 60rem) and (max-height: 30rem) and (orientation: landscape) {
  main { grid-template: "street deck" auto "street paper" 1fr / minmax(0, 1fr) minmax(19rem, 1fr) }
  .street { position: sticky; top: 0; height: 100dvh }
}
