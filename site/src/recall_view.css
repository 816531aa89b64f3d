section { min-width: 0; border: 1px solid #4a4764; border-radius: 0.35rem; background: #0f0e17f2 }
h2 { margin: 0; padding: 0.45rem 0.6rem; color: #b4b1cc; font: 600 0.68rem var(--font-mono); letter-spacing: 0.12em; text-transform: uppercase }

/* A reversed column scrolls from its end, which keeps the latest entry in view. */
.scroller { display: flex; flex-direction: column-reverse; max-height: clamp(10rem, 36dvh, 24rem); overflow-y: auto }
ol { margin: 0; padding: 0; list-style: none }
li { margin: 0; border-top: 1px solid #2e2c45 }

.entry {
  display: grid;
  align-content: center;
  justify-content: stretch;
  gap: 0.1rem;
  width: 100%;
  min-height: 2.75rem;
  padding: 0.4rem 0.6rem;
  border-radius: 0;
  outline-offset: -2px;
  color: #cfcde0;
  font: 0.75rem/1.3 var(--font-mono);
  text-align: start;
  white-space: normal;
}

.entry:hover { background: #22203a }
.entry[aria-current="true"] { background: #0d2b29 }

.heading { display: flex; align-items: center; gap: 0.4rem; color: var(--cyan); font-size: 0.8rem }
.heading :global(svg) { flex: none; width: 0.8rem; height: 0.8rem }
.entry-coin .heading { color: var(--amber) }
.entry-name { white-space: nowrap }
.entry-aim { margin-left: auto; color: #b4b1cc; text-align: end }
.entry-caption { padding-left: 2ch; text-indent: -2ch }
