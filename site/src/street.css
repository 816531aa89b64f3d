.on-screen { fill: #fff; font: 700 3px var(--font-mono); letter-spacing: 0.25px; text-transform: uppercase; text-rendering: geometricPrecision }

.hint { margin: 0 0 0.1rem; color: var(--amber); font: min(0.95rem, 4.6cqw) var(--font-mono) }

/* The wall's lowest mark is 88% of the way down, and captions keep below it. */
.captions {
  container-type: size;
  position: absolute;
  inset: 89% 0.25rem 0;
  display: flex;
  flex-wrap: wrap;
  align-content: safe center;
  justify-content: center;
  gap: 2px 0.4rem;
  pointer-events: none;
}

/* Not every browser lets a shape inside a picture keep a finger from scrolling the page. */
.in-play { touch-action: pinch-zoom }
