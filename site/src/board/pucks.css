.shadow { fill: #06121a; opacity: 0.35 }
.edge { fill: var(--team-dark); stroke: var(--team-dark); stroke-width: 1.5 }
.body { fill: var(--team); stroke: var(--team-dark); stroke-width: 1.5 }
.cap { fill: #1a1426 }
text { fill: #fff; font-size: 18px; font-weight: 700; text-anchor: middle }

/* The teams' bands differ, for those who can't tell them apart by color. */
.band { fill: none; stroke: #fff; stroke-width: 2; opacity: 0.75 }
[data-team="gold"] .band { stroke: var(--team-dark); stroke-width: 4.5; stroke-dasharray: 1.5 }

.spot { fill: #fff; stroke: #1a1426; stroke-width: 1.6 }

.sinking { transition: translate 0.3s ease-out; animation: sink 0.7s ease-in forwards }

@keyframes sink { to { scale: 0.1; rotate: 200deg; opacity: 0 } }

.halo { fill: #fff; stroke: var(--team) }
.pulse { fill: none }

@media (prefers-reduced-motion: no-preference) {
  .pulse { animation: pulse 1.6s ease-out infinite }
}

@keyframes pulse { to { scale: var(--growth); opacity: 0 } }
