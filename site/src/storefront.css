.glass { fill: #0a0b1a }
.shelf { fill: #23233d }
.sheen { fill: #9fb6ff; opacity: 0.05 }
.frame { fill: none; stroke: #2e3048; stroke-width: 1.2 }
.sill { fill: #3a3c58 }
.pavement { fill: #15142a }
.joint { fill: none; stroke: #08070f; stroke-width: 0.3 }
.lamp { fill: #0d0c16 }
.bulb { fill: #ffe9b8 }
.signboard { fill: #120b1f; stroke: #33244a; stroke-width: 0.4 }

text { text-anchor: middle; text-rendering: geometricPrecision }
.neon-name { font: italic 700 7.6px Georgia, "Liberation Serif", serif; stroke-linejoin: round }
.neon-hours { font: 700 2.5px var(--font-mono) }

.halo .neon-name { fill: var(--pink); stroke: #ff2d8e; stroke-width: 1.1 }
.halo .neon-hours { fill: var(--cyan); stroke: #19c9d6; stroke-width: 0.3 }
.tubes .neon-name { fill: #ffe3f1; stroke: var(--pink); stroke-width: 0.16 }
.tubes .neon-hours { fill: #d5fffb }
