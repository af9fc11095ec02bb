text {
  fill: #fff;
  stroke: #1a1426;
  stroke-width: 6;
  stroke-linejoin: round;
  paint-order: stroke;
  font-size: 23px;
  font-weight: 650;
  text-anchor: middle;
}
