/* The floor is as large as the window allows, with everything else in a column beside it. */
main {
  --board: max(26rem, min(100dvh - 3rem, 100vw - 26rem));
  display: grid;
  grid-template-columns: var(--board) 21rem;
  grid-template-rows: auto auto auto minmax(0, 1fr) auto;
  gap: 1rem 2rem;
  justify-content: center;
  padding: max(1.5rem, (100dvh - var(--board)) / 2) 1.5rem;
  background: none;
}

.stage { position: relative; grid-area: 1 / 1 / -1 / 2; align-self: start }

h1 { font-size: 2rem; font-weight: 800; letter-spacing: -0.03em; line-height: 1.05 }
h1 span { display: block; color: var(--rim) }
