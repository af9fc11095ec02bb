svg {
  display: block;
  width: 100%;
  border-radius: 2.4%;
  box-shadow: 0 1.5rem 5rem -1rem #000;
  scroll-margin-top: 1rem;  /* The count stands above it. */
  touch-action: none;
  user-select: none;
  -webkit-user-select: none;
}

svg.ready { cursor: grab }
svg.ready:active { cursor: grabbing }

svg:focus { outline: none }
svg:focus-visible { outline: 2px solid #6f6890; outline-offset: 1px }

@media (prefers-reduced-motion: no-preference) {
  svg.shaking { animation: shake 0.15s linear 6 }
}

@keyframes shake { 20% { translate: -5px 2px } 45% { translate: 4px -3px } 75% { translate: 3px 3px } }
