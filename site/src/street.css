.on-screen { fill: #fff; font: 700 3px var(--font-mono); letter-spacing: 0.25px; text-transform: uppercase; text-rendering: geometricPrecision }

.hint { margin: 0 0 0.1rem; color: var(--amber); font: 0.95rem var(--font-mono) }

.captions {
  position: absolute;
  inset: auto 0.5rem 0.75rem;
  display: flex;
  flex-wrap: wrap;
  justify-content: center;
  gap: 0.25rem 0.4rem;
  pointer-events: none;
}

/* Not every browser lets a shape inside a picture keep a finger from scrolling the page. */
.in-play { touch-action: pinch-zoom }
