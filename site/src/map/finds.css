.find {
  fill: white;
  stroke: #7d1d18;
  stroke-width: 4;
  stroke-linejoin: round;
  paint-order: stroke;
  cursor: pointer;
}
