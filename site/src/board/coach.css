.way { fill: none; stroke: #1a1426; stroke-width: 4; stroke-linecap: round; stroke-linejoin: round }
.finger { fill: #fff; stroke: #1a1426; stroke-width: 3 }
rect { fill: #1a1426; stroke: var(--team); stroke-width: 2 }
text { fill: #fff; font-size: 19px; font-weight: 650; text-anchor: middle }

@media (prefers-reduced-motion: no-preference) {
  .finger { animation: pull 1.8s ease-in-out infinite }
}

@keyframes pull {
  0% { translate: 0 -60px; opacity: 0 }
  15% { translate: 0 -60px; opacity: 1 }
  75% { translate: 0 32px; opacity: 1 }
  100% { translate: 0 32px; opacity: 0 }
}
