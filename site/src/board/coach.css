.way { fill: var(--team); stroke: #1a1426; stroke-width: 2; stroke-linejoin: round }
.finger { fill: #fff; stroke: #1a1426; stroke-width: 3 }
rect { fill: #1a1426; stroke: var(--team); stroke-width: 2 }
text { fill: #fff; font-size: 18px; font-weight: 650; text-anchor: middle }

@media (prefers-reduced-motion: no-preference) {
  .finger { animation: pull 1.8s ease-in-out infinite }
}

/* The finger stays on the arrow, which is clear of the numbers and the pucks. */
@keyframes pull {
  0% { translate: 0 0; opacity: 0 }
  15% { translate: 0 0; opacity: 1 }
  75% { translate: 0 46px; opacity: 1 }
  100% { translate: 0 46px; opacity: 0 }
}
