.controls {
  display: grid;
  grid-template-columns: auto minmax(0, 1fr) 2.6rem;
  gap: 0.5rem 0.75rem;
  align-items: center;
  margin: 0;
  padding: 0.9rem 1rem;
  border: 1px solid var(--line);
  border-radius: 14px;
  background: var(--panel);
  font-size: 0.875rem;
  transition: opacity 0.3s;
}

.controls:disabled { opacity: 0.5 }

/* A press on a disabled control would take the focus, and send no mousedown to stop it by. */
.controls :disabled { pointer-events: none }

.segmented { display: flex; grid-column: span 2; min-height: 2rem }
.segmented button { flex: 1; padding: 0 }
svg { flex: none; width: 1.6rem; height: 1.6rem }
.disc { fill: none; stroke: var(--team); stroke-width: 3 }
[aria-pressed="true"] .disc { fill: var(--team) }
.figure { text-align: end; font-variant-numeric: tabular-nums }
label { margin: 0; font-weight: inherit }
input { width: 100%; --primary: var(--team); accent-color: var(--team) }

.moves { display: flex; grid-column: 1 / -1; gap: 1rem; touch-action: manipulation }
.shoot { flex: 2; border: 0; background: var(--team); color: #1a0b0b; font-weight: 700 }
.shoot:enabled:hover { filter: brightness(1.12) }
.pass { flex: 1; min-height: 2.75rem }
