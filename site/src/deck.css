.deck {
  grid-area: deck;
  display: flex;
  flex-wrap: wrap;
  align-items: center;
  justify-content: center;
  gap: 0.75rem clamp(1rem, 2.2vw, 2rem);
  padding: 0.85rem 1.25rem;
  border-top: 1px solid #4a4764;
  background: linear-gradient(#26243a, #15141f 35%, #0f0e17);
}

.display {
  display: flex;
  align-items: center;
  gap: 1.25rem;
  margin: 0;
  padding: 0.4rem 1rem;
  border-radius: 0.35rem;
  background: #03100f;
  box-shadow: inset 0 2px 8px #000, 0 1px 0 #3c3a52;
  color: var(--cyan);
  font-family: var(--font-mono);
  text-align: center;
}

dt, label { font: 600 0.68rem var(--font-mono); letter-spacing: 0.12em; text-transform: uppercase; white-space: nowrap }
dl { margin: 0 }
dt { color: #4fb9b3 }
dd { margin: 0; font-size: 2rem; line-height: 1.1; text-shadow: 0 0 0.6rem #1fd8cc99 }

.dial { display: grid; grid-template-columns: auto 1fr; align-items: baseline; gap: 0.2rem 1rem; flex: 1 1 9.5rem; max-width: 13rem }
.dial label { color: #b4b1cc }
.dial input { grid-column: span 2; width: 100%; height: 1.75rem; margin: 0 }
.reading { color: var(--amber); font: 0.9rem var(--font-mono); text-align: end; white-space: nowrap }

.post { min-width: 9rem; min-height: 3rem; font-size: 1.1rem; font-weight: 700 }
.drop-coin, .take-back { min-height: 3rem; background: #22203a; font-weight: 700; white-space: nowrap }
.drop-coin { border: 1px solid #8a6d35; color: var(--amber) }
.take-back { border: 1px solid #3a8580; color: var(--cyan) }

.transport { display: flex; gap: 0.4rem }
.transport button { width: 3rem; height: 3rem }
.scrubber { flex-basis: 16rem; max-width: 26rem }

.meters { display: grid; gap: 0.3rem }
.meter { display: flex; align-items: center; gap: 2px; color: #4fb9b3; font-size: 0.68rem }
.meter b { width: 0.9rem; text-align: start }
.meter i { width: 0.4rem; height: 0.8rem; background: #0d2b29 }
.meter i.lit { background: var(--cyan); box-shadow: 0 0 0.4rem #1fd8cc99 }
.meter i.lit:nth-last-child(-n + 2) { background: var(--pink); box-shadow: 0 0 0.4rem #ff3d9699 }

.subtitles { width: 3rem; height: 3rem }
.subtitles[aria-pressed="true"] { color: var(--cyan) }

button.icon { border: 1px solid #4a4764; background: #22203a }
button.icon :global(svg) { width: 1.4rem; height: 1.4rem }

@media (width < 80rem) {
  .deck { column-gap: 0.75rem }
  .display { gap: 0.6rem; padding-inline: 0.6rem }
  .post { min-width: 7rem }
}

/* The controls keep to one row, which leaves the wall its height. */
@media (60rem <= width < 70rem) {
  .deck { padding-inline: 0.75rem }
  .dial:not(.scrubber) { flex-basis: 8.5rem }
  .post { min-width: 6rem }
  .drop-coin, .take-back { width: 4.5rem; padding: 0 0.4rem; line-height: 1.15; white-space: normal }
}

@media (width < 60rem) {
  .deck { display: grid; grid-template-columns: 1fr 1fr; gap: 0.6rem 1.1rem; padding: 0.7rem 0.9rem }
  .display { grid-area: 1 / 1 / 2 / 3; justify-content: space-evenly; gap: 0.5rem; margin-right: 3.6rem; padding-inline: 0.5rem }
  dt { letter-spacing: 0 }
  .meters { flex: 0 1 6rem }
  .meter i { flex: 1; width: auto }
  .subtitles { grid-area: 1 / 2; justify-self: end }
  dd { font-size: 1.5rem }
  .dial { max-width: none }
  .take-back, .transport, .scrubber { grid-column: span 2 }
  .transport button { flex: 1 }
}
