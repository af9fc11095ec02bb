.side { fill: url(#side) }
.grout { fill: #1c2c38 }
.face { fill: var(--face); transition: fill 0.35s }
.glaze { fill: url(#glaze) }

text {
  fill: var(--ink);
  font-size: 23px;
  font-weight: 650;
  text-anchor: middle;
}

.cracks { fill: none; stroke: #10333a; stroke-width: 1.3; stroke-linejoin: round; opacity: 0.55 }

[data-strength="1"] .cracks,
[data-strength="0"] .cracks { stroke: var(--rim); stroke-width: 1.7; opacity: 1 }

.rim { fill: none; stroke: var(--rim); stroke-width: 2.5; stroke-linecap: round }
.rim.glow { stroke: var(--abyss); stroke-width: 10; opacity: 0.35 }
