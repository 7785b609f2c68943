.arrow {
  fill: none;
  stroke: #fff06a;
  stroke-width: 9;
  stroke-linecap: round;
  stroke-linejoin: round;
  filter: drop-shadow(0 0 3px black) drop-shadow(0 0 3px black);
}
