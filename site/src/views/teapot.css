.icon { display: block; width: 100%; height: auto; overflow: visible }

.teapot {
  fill: var(--glaze);
  stroke: var(--ink);
  stroke-width: 2.8;
  stroke-linejoin: round;
  stroke-linecap: round;
}

.handle-edge { fill: none; stroke-width: 10 }
.handle { fill: none; stroke: var(--glaze); stroke-width: 4.6 }
.gilt { fill: #f0b92e }
.dent { fill: none; stroke-width: 2 }
.shine { fill: none; stroke: #fff; stroke-width: 3.5; opacity: 0.7 }
.sparkle { fill: #f0b92e; stroke: none }
text { fill: var(--ink); stroke: none; font: 700 41px var(--font-sans); text-anchor: middle }
