#chalkboard { fill: transparent; cursor: crosshair }

#chalk { outline: none; opacity: 0; pointer-events: none }
#chalk:focus { opacity: 1 }
#chalk circle { fill: none; stroke: #baffc9; stroke-width: 0.4 }
#chalk text { fill: #baffc9; font: 700 2px var(--font-mono); text-anchor: middle; text-rendering: geometricPrecision }

.ruler { opacity: 0.6 }
.ruler path { fill: none; stroke: #e9f3f0; stroke-width: 0.2; stroke-linecap: round }
.ruler .bounds { stroke-dasharray: 2.4 0.7 1.1 0.9; opacity: 0.55 }
.ruler text { fill: #e9f3f0; font: italic 1.8px "Comic Sans MS", "Chalkboard SE", sans-serif; text-rendering: geometricPrecision }

.chalk-line, .miss { fill: none; stroke: #baffc9; stroke-linecap: round; stroke-linejoin: round; pointer-events: none }
.chalk-line { stroke-width: 0.55; opacity: 0.92 }
.miss { stroke-width: 0.16; stroke-dasharray: 0.3 0.45 }
