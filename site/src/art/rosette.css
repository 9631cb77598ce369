.rosette {
  display: block;
  flex: none;
  width: var(--rosette-size, 2rem);
  height: auto;
}

.faded { opacity: 0.28; }
.shade { fill: #0003; }
.pleat { stroke: #0004; stroke-width: 0.6; }
.face { fill: #fffaf0; stroke: #d8b45a; stroke-width: 2.5; }

text {
  fill: #2b2520;
  font: bold 15px var(--font-heading);
  text-anchor: middle;
}

.best text { font-size: 13.5px; }
