/* The floor is as large as the window allows, with everything else in a column beside it. */
main {
  --board: max(22rem, min(100dvh - 3rem, 100vw - 26rem));
  --height: max(var(--board), 34rem);
  box-sizing: content-box;
  display: grid;
  grid-template: auto auto auto minmax(0, 1fr) auto / var(--board) 21rem;
  gap: 1rem 2rem;
  justify-content: center;
  height: var(--height);
  padding: max(1.5rem, (100dvh - var(--height)) / 2) 1rem;
  background: none;
}

.stage { position: sticky; top: 1rem; grid-area: 1 / 1 / -1 / 2; align-self: start }

h1 { font-size: 2rem; font-weight: 800; letter-spacing: -0.03em; line-height: 1.05 }
h1 span { display: block; color: var(--rim) }

/* On a phone, or a tablet that's upright, everything is in one column. */
@media (max-width: 47rem), (orientation: portrait) {
  main {
    grid-template: none / minmax(0, 42rem);
    gap: 0.75rem;
    height: auto;
    padding: 0.75rem 0.5rem 1.5rem;
  }

  .stage { position: relative; top: 0; grid-area: auto }
  h1 { font-size: 1.25rem }
  h1 span { display: inline }
}
