.coin { fill: var(--amber) }
.rim { fill: none; stroke: #a9772a; stroke-width: 0.1 }

text { font: 700 1.25px var(--font-label); text-anchor: middle; fill: #5a3c0e; text-rendering: geometricPrecision }
