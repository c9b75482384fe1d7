.paint-0 { --wall: #7d6c94; --roof: #4b3f6b }
.paint-1 { --wall: #5f7f9c; --roof: #36507a }
.paint-2 { --wall: #96707c; --roof: #66405c }
.paint-3 { --wall: #64878a; --roof: #335b69 }
.visited { --wall: #f3e2b8; --roof: #d9803a }
.skipped { --wall: #2b345c; --roof: #242b52 }

.wall, .roof, .chimney {
  stroke: #10142c;
  stroke-width: 2;
  stroke-linejoin: round;
  transition: fill 0.25s;
}

.wall { fill: var(--wall) }
.roof, .chimney { fill: var(--roof) }
.shadow { fill: #0a0d2055 }
.attic { fill: #10142c88 }
.hat { fill: #1c1630 }
.snore { fill: var(--haze); font: italic 700 13px var(--font-sans) }
.then { fill: #10142c }

.pane rect { fill: var(--glaze, #161b3a); stroke: #10142c; stroke-width: 1.5 }
.pane text { fill: var(--ink); font: 700 24px var(--font-sans); text-anchor: middle }
.skipped .pane { opacity: 0.62 }

.struck-step { fill: none; stroke: #dfe8ff; stroke-width: 3; stroke-linecap: round }
