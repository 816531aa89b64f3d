.plate-shadow { fill: #000; opacity: 0.4 }
.screw { fill: #5a5f73; stroke: #2c2f3e; stroke-width: 0.12 }
.opening { fill: #05040a; stroke: #2c2f3e; stroke-width: 0.2 }

.stamp { font: 700 2.5px var(--font-label); letter-spacing: 0.5px; text-anchor: middle; fill: #34364a; text-rendering: geometricPrecision }
.stamp.fine { font-size: 1.3px; letter-spacing: 0.25px; fill: #23253a }

.held-shadow { fill: #000; opacity: 0.4 }
.aim-dot { fill: var(--amber) }
