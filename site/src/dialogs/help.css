h2 { outline: none }
p { margin: 0.5rem 0 1rem }
.lessons { display: grid; grid-template-columns: repeat(3, 1fr); gap: 1rem; margin-bottom: 1rem }
figure { display: grid; gap: 0.6rem; align-content: start; margin: 0 }
svg { width: 100%; border-radius: 8px; background: #0a0418 }
figcaption, .passing { color: var(--muted-foreground); font-size: 0.875rem }
b { color: var(--foreground) }

/* The tremor's lesson is the longest, and has a row to itself. */
figure:last-child { grid-column: 1 / -1; grid-template-columns: calc((100% - 2rem) / 3) 1fr; column-gap: 1rem }

@media (max-width: 36rem) {
  .lessons { grid-template-columns: 1fr }
  figure, figure:last-child { grid-template-columns: 8rem 1fr; column-gap: 0.6rem }
}
