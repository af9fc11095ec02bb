/* The glaze darkens as a tile wears thin. */
.tile { --face: #f6f3e7; --ink: #5d7570 }
.tile[data-strength="4"] { --face: #d5e8dc; --ink: #43655f }
.tile[data-strength="3"] { --face: #a3d0c6; --ink: #24524f }
.tile[data-strength="2"] { --face: #62aaa9; --ink: #08302f }
.tile[data-strength="1"] { --face: #2b6573; --ink: #fff }
.tile[data-strength="0"] { --face: #3b1c4f; --ink: #ffc9f2 }

.side { fill: url(#side) }
.grout { fill: #1c2c38 }
.face { fill: var(--face); transition: fill 0.35s }
.glaze { fill: url(#glaze) }

text {
  fill: var(--ink);
  font-size: 23px;
  font-weight: 650;
  text-anchor: middle;
}

.cracks { fill: none; stroke: #10333a; stroke-width: 1.3; stroke-linejoin: round; opacity: 0.55 }

[data-strength="1"] .cracks,
[data-strength="0"] .cracks { stroke: var(--rim); stroke-width: 1.7; opacity: 1 }

.rim { fill: none; stroke: var(--rim); stroke-width: 2.5; stroke-linecap: round }
.rim.glow { stroke: var(--abyss); stroke-width: 10; opacity: 0.35 }
