/* It stands on the wall's inner edge, which is 18 of the picture's 696 units from the top. */
.count {
  position: absolute;
  bottom: calc(100% * (1 - 18 / 696));
  left: 50%;
  translate: -50%;
  margin: 0;
  padding: 0 0.75rem;
  border: 1px solid var(--rim);
  border-radius: 1rem;
  background: var(--panel);
  font-size: 0.875rem;
  font-weight: 650;
  line-height: 1.25rem;
  white-space: nowrap;
  pointer-events: none;
}

.count.due { border-color: #1a1426; background: #fff; color: #1a1426 }

.marked path { fill: #fff; stroke: #1a1426; stroke-width: 2.5; stroke-linejoin: round }
