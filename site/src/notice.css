aside { grid-area: paper; display: grid; gap: 1.1rem; align-content: start; justify-self: center; width: min(24rem, 100%); padding: 1.75rem 1rem }
.papers { display: grid; gap: 1.1rem }

.sheet {
  position: relative;
  padding: 1.4rem 1.2rem 1.1rem;
  background: linear-gradient(160deg, var(--paper), #ddd0b6);
  box-shadow: 0 0.5rem 1.5rem #000a;
  color: var(--ink);
  font-size: 0.9rem;
  line-height: 1.35;
  rotate: 1.2deg;
}

/* A strip of tape holds it to the window. */
.sheet::before { content: ""; position: absolute; inset: -0.6rem 36% auto; height: 1.3rem; background: #fff3c488; rotate: -3deg }

h2 { margin: 0; color: inherit; font: italic 700 1.6rem/1.15 Georgia, "Liberation Serif", serif }
p { margin: 0.6rem 0 0 }
.rumor { margin-top: 0.25rem; color: #9c1f57; font-style: italic }
ul { display: grid; gap: 0.55rem; margin: 0.7rem 0 0; padding: 0; list-style: none }
li { display: grid; grid-template-columns: 1.2rem 1fr; gap: 0.5rem; margin: 0 }
li :global(svg) { width: 1.2rem; height: 1.2rem; color: #9c1f57 }
.wipe { color: #9c1f57; font: inherit; text-decoration: underline }

.keys { display: flex; flex-wrap: wrap; gap: 0.3rem 0.7rem; margin-top: 0.8rem; font-size: 0.8rem }
.keys span { display: flex; align-items: center; gap: 0.2rem }
.keys :global(kbd kbd) { border-color: #8c8272; background: #fff8; color: var(--ink) }
@media (hover: none) { .keys { display: none } }

.receipt { background: #f7f5ef; font-family: var(--font-mono); font-size: 0.85rem; rotate: -1deg; animation: print 0.9s steps(9) both }
.receipt h2 { font: 700 1.3rem var(--font-mono); letter-spacing: 0.08em; text-align: center; text-transform: uppercase }
.verdict { text-align: center }
.chalk-score { margin: 0 0 0.9rem; text-align: center }
@keyframes print { from { clip-path: inset(-2rem -2rem 100%) } to { clip-path: inset(-2rem) } }

dl { display: grid; gap: 0.3rem; margin: 0.9rem 0; padding: 0.75rem 0; border-block: 2px dashed #8c8794 }
dl div { display: flex; justify-content: space-between; gap: 1rem }
dt, dd { margin: 0; color: inherit; font: inherit }
dd { text-align: end }
.total { font-size: 1.05rem; font-weight: 700 }

.choices { display: grid; gap: 0.45rem }
.choices button { min-height: 2.5rem; border: 2px solid var(--ink); background: none; color: var(--ink); font: 700 0.9rem var(--font-mono) }
.choices button:last-child { background: var(--ink); color: #fff }
.choices button:hover { border-color: #9c1f57; background: #9c1f57; color: #fff }

nav { display: grid; grid-template-columns: repeat(5, 1fr); gap: 0.3rem }
.night { display: grid; justify-items: center; gap: 0; padding: 0.4rem 0; border: 1px solid #4a4764; border-radius: 0.35rem; background: #0f0e17e6; color: #b4b1cc; font-family: var(--font-mono) }
.night span { font-size: 0.68rem; letter-spacing: 0.08em; text-transform: uppercase }
.night:hover { border-color: #b4b1cc }
.night[aria-current="true"] { border-color: var(--pink); color: #fff; box-shadow: 0 0 0.6rem #ff3d9666 }
.night.cleared b { color: var(--cyan) }

/* Where there's room, the paper hangs in the shop window. */
@media (min-width: 60rem) and (min-aspect-ratio: 4 / 3) {
  aside {
    grid-area: street;
    z-index: 1;
    align-content: safe center;
    justify-self: start;
    width: min(21rem, 50% - 32dvh);
    margin-left: calc(50% + clamp(32dvh, 50% - 21rem, 39dvh));
    padding: 0;
    gap: 0.3rem;
    grid-template-rows: minmax(0, auto) auto;

    /* It stops short of the captions. */
    height: 91%;
  }

  /* The nights stay in view when the list has pushed the notice down. */
  .papers { padding: 1.1rem 1.1rem 0.8rem; overflow-y: auto }
  nav { margin-inline: 1.1rem }
}
