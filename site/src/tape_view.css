.case { fill: #16141d; stroke: #5d5878; stroke-width: 0.1 }
.label { fill: var(--paper) }
.gloss { fill: #fff; opacity: 0.13 }
.shadow { fill: #000; opacity: 0.5 }

text { font: 700 1.5px var(--font-label); text-anchor: middle; fill: var(--ink); text-rendering: geometricPrecision }
.title { text-transform: uppercase; font-size: 1.35px }
