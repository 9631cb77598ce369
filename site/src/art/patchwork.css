.patchwork {
  display: block;
  flex: none;
  width: var(--quilt-size, 100%);
  height: auto;
  border-radius: 2%;
  box-shadow: var(--quilt-shadow, 0 1px 2px #0004);
}

.seams {
  stroke: #0002;
  stroke-width: 0.08;
  stroke-linejoin: round;
}

.stitches {
  fill: none;
  stroke: #e4dcc999;
  stroke-width: 0.1;
  stroke-dasharray: 0.45 0.35;
}
