.scuff { fill: #fff; animation: fade 0.6s ease-out forwards }
.streak { stroke: var(--team); stroke-width: 38; stroke-linecap: round; opacity: 0.3 }
.bump { fill: none; stroke: #fff; stroke-width: 5; animation: ripple 0.4s ease-out forwards }

.shards path {
  fill: #3f8590;
  stroke: var(--rim);
  stroke-width: 1.5;
  transform-box: fill-box;
  transform-origin: center;
  animation: tumble 0.7s ease-in forwards;
}

.shards path:nth-child(1) { --spin: -110deg }
.shards path:nth-child(2) { --spin: 80deg; animation-duration: 0.55s }
.shards path:nth-child(3) { --spin: -60deg }
.shards path:nth-child(4) { --spin: 140deg; animation-duration: 0.6s }

/* An island shudders for a moment, and then goes down in one piece. */
.island {
  transform-box: fill-box;
  transform-origin: center;
  animation: shudder 0.1s linear 5, plunge 1.2s 0.5s cubic-bezier(0.45, 0, 0.7, 0.8) forwards;
}

@keyframes fade { from { opacity: 0.8 } to { opacity: 0 } }
@keyframes ripple { from { scale: 0.2 } to { opacity: 0 } }
@keyframes tumble { to { transform: translateY(14px) rotate(var(--spin)) scale(0.15); opacity: 0 } }
@keyframes shudder { 25% { translate: -2px 1px } 75% { translate: 2px -1px } }

@keyframes plunge {
  60% { opacity: 0.75 }
  to { transform: translateY(30px) rotate(16deg) scale(0.15); opacity: 0 }
}

@media (prefers-reduced-motion: reduce) {
  .shards path, .island { animation: fade 0.7s forwards }
}
