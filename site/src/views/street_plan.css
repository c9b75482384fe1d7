svg {
  display: block;
  width: 100%;
  border-radius: inherit;
  outline: 0;
  cursor: pointer;
  touch-action: none;
  user-select: none;
  -webkit-user-select: none;
}

.cursor { fill: #ffffff0d; stroke: #ffffff40; stroke-width: 1.5; stroke-dasharray: 4 5 }
.cursor.active { fill: #8fb0ff22; stroke: #a9c1ff; stroke-width: 2; stroke-dasharray: none }
.alarm { fill: #ff6b6244; stroke: var(--fault); stroke-width: 3 }

.hinted { fill: #4fe0c633; stroke: var(--hint); stroke-width: 4; animation: beckon 1s 3 }

@keyframes beckon { 50% { transform: scale(1.12) } }

.step { color: var(--lamp) }
.step.faulty { color: var(--fault) }
.road { stroke: currentColor; stroke-width: 8 }
.faulty .road { stroke-dasharray: 5 3 }
.arrowhead { fill: currentColor; stroke: #171c3c; stroke-width: 2; stroke-linejoin: round }
