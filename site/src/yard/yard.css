.yard {
  display: block;
  width: 100%;
  height: 100%;
}

.chalk {
  fill: #fff;
  fill-opacity: 0.25;
  stroke: #a8803c;
  stroke-width: 2;
  stroke-dasharray: 9 7;
  stroke-linecap: round;
}

.mat .chalk {
  fill: #f5c518;
  fill-opacity: 0.35;
  stroke-width: 5;
  stroke-dasharray: 18 12;
}
