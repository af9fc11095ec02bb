svg { width: 100%; height: auto; margin-bottom: 0.3rem; border-radius: 4px; background: #0a0418 }
rect { fill: var(--face) }
circle { fill: var(--team); stroke: var(--team-dark); stroke-width: 0.14 }
