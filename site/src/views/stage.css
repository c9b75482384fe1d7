svg { position: relative; display: block; width: 100%; overflow: visible }

.dawn {
  position: absolute;
  inset: 0;
  border-radius: inherit;
  background: linear-gradient(#3d4a92, #7a62a4 50%, #d98a86 88%, #f0b584);
}

.step { color: #737cb4; transition: color 0.3s }
.step.walked { color: var(--lamp) }
.road { stroke: currentColor; stroke-width: 8 }
.arrowhead { fill: currentColor; stroke: #171c3c; stroke-width: 2; stroke-linejoin: round }

.window { fill: #fff4cf; stroke: #10142c; stroke-width: 1.5 }
.asleep .window { fill: #5b639a }
.asleep .pot { opacity: 0.75 }

.loose .pot { filter: drop-shadow(0 0 4px #fff8e0) }
.flash { fill: #fff6d0; opacity: 0.75 }
.glint { fill: #fff }
