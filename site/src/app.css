/* The floor is as large as the window allows, with everything else in a column beside it. */
main {
  --board: min(100dvh - 3rem, max(100vw - 26rem, min(22rem, 100vw - 21rem)));
  --height: max(var(--board), 34rem);
  box-sizing: content-box;
  display: grid;
  grid-template: auto auto auto minmax(0, 1fr) auto / var(--board) minmax(0, 21rem);
  gap: 1rem 2rem;
  justify-content: center;
  height: var(--height);
  padding: max(1.5rem, (100dvh - var(--height)) / 2) 1rem;
  background: none;
}

/* The ending makes the column longer, so that it doesn't crowd out the list of shots. */
main.over { height: max(var(--height), 44rem) }

.stage { position: sticky; top: 1rem; grid-area: 1 / 1 / -1 / 2; align-self: start }
.stack { --gap: 0.75rem }

h1 { font-size: 2rem; font-weight: 800; letter-spacing: -0.03em; line-height: 1.05 }
h1 span { display: block; color: var(--rim) }

/* On a phone or a tablet that's upright, everything is in one column. */
@media (max-width: 39rem), (orientation: portrait) {
  main, main.over {
    grid-template: none / minmax(0, 42rem);
    gap: 0.75rem;
    height: auto;
    padding: 0.75rem 0.5rem 1.5rem;
  }

  /* A finger on the floor pulls a puck, so there has to be somewhere else to scroll by. */
  .stage { position: relative; top: 0; grid-area: auto; justify-self: center; width: min(100%, 100svh - 3rem) }
  h1 { font-size: 1.25rem }
  h1 span { display: inline }
}
