svg {
  display: block;
  width: 100%;
  border-radius: 2.4%;
  box-shadow: 0 1.5rem 5rem -1rem #000;
  touch-action: none;
  user-select: none;
  -webkit-user-select: none;
}

svg.ready { cursor: grab }
svg.ready:active { cursor: grabbing }

svg:focus { outline: none }
svg:focus-visible { outline: 2px solid #6f6890; outline-offset: 1px }
