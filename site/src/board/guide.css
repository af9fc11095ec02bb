.crossed { fill: #fff; fill-opacity: 0.2; stroke: var(--team); stroke-width: 2 }
.doomed { fill: url(#hatching); stroke: var(--abyss); stroke-width: 3 }

polyline { fill: none; stroke-linecap: round; stroke-linejoin: round; stroke-dasharray: 0 13 }
.casing { stroke: var(--team-dark); stroke-width: 8.5 }
.track { stroke: var(--team); stroke-width: 5.5 }

.ghost { fill: var(--team); fill-opacity: 0.35; stroke: var(--team-dark) }
.warning { stroke: #fff; stroke-width: 5; stroke-linecap: round }
.arrow { fill: #fff; stroke: #1a1426; stroke-linejoin: round }
