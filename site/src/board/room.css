.wall { fill: none }
.stone { stroke: #2c2742 }
.lamp { stroke: var(--team, #6f6890); stroke-width: 3; transition: stroke 0.4s }

.shaft rect { fill: none; stroke: var(--abyss); stroke-width: 1.5 }
.shaft circle { fill: var(--rim); opacity: 0.4 }
