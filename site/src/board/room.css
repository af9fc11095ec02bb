.wall { fill: none }
.stone { stroke: #2c2742 }
.lamp { stroke: var(--team, #6f6890); stroke-width: 3; transition: stroke 0.4s }
