.cutaway { animation: turn-transparent 1.6s ease-in-out both }
@keyframes turn-transparent { from { opacity: 0 } }

.casing { fill: none; stroke: #a3adc4; stroke-width: 1.2; stroke-linejoin: round }
.panel { fill: #a3adc4 }
.rib { stroke: #fff; stroke-opacity: 0.045; stroke-width: 1.6 }
.ghost-tiles { opacity: 0.1 }

.carton { fill: #a9773f; stroke: #6a4521; stroke-width: 0.25 }
.packing-tape { fill: #d9b77c }
.stencil { font: 700 1.9px var(--font-label); letter-spacing: 0.15px; text-anchor: middle; fill: #4a2d12 }

.flap-space { fill: #ffffff0d; stroke: #e6ecfa; stroke-width: 0.2; stroke-dasharray: 0.9 0.6 }
.flap-space.blocked { fill: #ff3b4e40; stroke: #ffb3ba }
.flap-name { font: 700 1.7px var(--font-mono); letter-spacing: 0.4px; text-anchor: middle; fill: #e6ecfa }
.blocker { fill: none; stroke: #ff3b4e; stroke-width: 0.5; stroke-linejoin: round; animation: throb 1s infinite alternate }
@keyframes throb { to { stroke-opacity: 0.35 } }

.trail { fill: none; stroke: var(--amber); stroke-width: 0.3; stroke-dasharray: 0 1; stroke-linecap: round }

.ring { fill: none; stroke: var(--cyan); stroke-width: 0.3 }
.ring-case { stroke: #fff }
.ring-carton { stroke: var(--amber) }

@media (prefers-reduced-motion: reduce) {
  .blocker { animation: none }
}
