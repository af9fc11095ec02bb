.scoreboard { display: grid; grid-template-columns: 1fr 1fr; gap: 0.6rem }

.player {
  display: grid;
  gap: 0.45rem;
  padding: 0.65rem 0.85rem 0.8rem;
  border: 1px solid var(--line);
  border-radius: 14px;
  background: var(--panel);
  transition: border-color 0.3s, box-shadow 0.3s;
}

.player.up { border-color: var(--team); box-shadow: 0 0 1.5rem -0.5rem var(--team) }
strong { color: var(--team); font-size: 1.05rem }
small { margin-inline-start: 0.45rem; color: var(--muted-foreground) }

.pips { display: flex; gap: 0.35rem }

i {
  width: 1.2rem;
  aspect-ratio: 1;
  border: 2px solid var(--team);
  border-radius: 50%;
  background: var(--team);
  transition: background 0.5s, border-color 0.5s;
}

i.lost { border: 2px dashed #5d5480; background: transparent }
p { grid-column: 1 / -1; margin: 0; font-size: 0.9rem }

/* Here the floor is below the status, and mustn't jump when that takes a second line. */
@media (max-width: 39rem), (orientation: portrait) {
  p { min-height: 2lh; align-content: center; line-height: 1.25 }
}
