.on-screen {
  position: absolute;
  top: 1rem;
  left: 1.25rem;
  margin: 0;
  color: #fff;
  font: 700 1.5rem var(--font-mono);
  letter-spacing: 0.1em;
  text-transform: uppercase;
  text-shadow: 2px 0 #ff3d9699, -2px 0 #19c9d699, 0 2px 6px #000;
}

.captions {
  position: absolute;
  inset: auto 0.5rem 0.75rem;
  display: flex;
  flex-wrap: wrap;
  justify-content: center;
  gap: 0.25rem 0.4rem;
  pointer-events: none;
}

/* Not every browser lets a shape inside a picture keep a finger from scrolling the page. */
.in-play { touch-action: pinch-zoom }
