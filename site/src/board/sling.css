.slack { fill: none; stroke: #1a1426; stroke-width: 2; stroke-dasharray: 4 5 }
.band { stroke: #1a1426; stroke-linecap: round }
.grip { fill: #1a1426; stroke: var(--team) }
text { fill: #fff; font-size: 15px; font-weight: 700; text-anchor: middle }
