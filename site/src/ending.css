/* The buttons share the heading's line where they fit, so that a phone has room for the floor too. */
.ending {
  position: relative;  /* This lifts it out of the floor's shadow. */
  display: flex;
  flex-wrap: wrap;
  gap: 0.4rem 0.75rem;
  align-items: center;
  justify-content: space-between;
  padding: 0.75rem 1rem;
  border: 1px solid var(--team);
  border-radius: 14px;
  background: var(--panel);
  box-shadow: 0 0 2.5rem -0.75rem var(--team);
  animation: arrive 0.5s ease-out;
}

.ending[data-team="neither"] { --team: var(--rim) }
h2 { margin: 0; color: var(--team); font-size: 1.5rem; font-weight: 800; letter-spacing: -0.02em }
p { order: 1; width: 100%; margin: 0 }

/* Here the card is below the floor, which has to stay in sight as the focus scrolls to a button. */
@media (max-width: 39rem), (orientation: portrait) {
  button { scroll-margin-top: min(100vw + 4rem, 100svh - 3rem) }
}

@keyframes arrive { from { opacity: 0; scale: 0.92 } }
