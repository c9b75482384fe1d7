.map {
  display: grid;
  grid-template: "title title" auto ". columns" auto "rows plots" auto / 1.1rem 1fr;
  padding: 0.7rem 1.1rem 1.1rem 0.35rem;
  border-radius: 4px;
  background: linear-gradient(160deg, #fbf5e6, var(--paper) 55%, #efe3c6);
  box-shadow: 0 12px 30px #0007;
  color: var(--ink);
}

h2 {
  grid-area: title;
  display: flex;
  gap: 0.4rem;
  align-items: center;
  margin: 0 0 0.2rem 1.1rem;
  color: inherit;
  font-size: 1.35rem;
}

small { margin-left: auto; color: #6d6048; font-size: 0.9rem; font-style: italic; font-weight: 400 }

.columns-key, .rows-key {
  display: grid;
  grid-auto-columns: 1fr;
  grid-auto-rows: 1fr;
  place-items: center;
  color: #6d6048;
  font-size: 0.7rem;
}

.columns-key { grid-area: columns; grid-auto-flow: column }
.rows-key { grid-area: rows }

.plots {
  grid-area: plots;
  position: relative;
  container-type: inline-size;
  display: grid;
  grid-template-columns: repeat(var(--width), minmax(0, 1fr));
  gap: 1px;
  border: 2px solid var(--ink);
  background: #b3a27c;
}

.plot {
  position: relative;
  display: grid;
  place-items: center;
  width: 100%;
  min-height: 0;
  aspect-ratio: 1;
  padding: 0;
  border: 0;
  border-radius: 0;
  outline: 0;
  background: #fffcf3;
  cursor: pointer;
  touch-action: manipulation;
}

.plot.clue { background: #e3d4ae }
.plot.in-line { box-shadow: inset 0 0 0 100px #4a6fe01f }
.plot.at-cursor { box-shadow: inset 0 0 0 2px #3450b888 }
.plot.selected { box-shadow: inset 0 0 0 3px #3450b8, inset 0 0 0 100px #4a6fe030 }
.plot.handled { background: #ffe27a; box-shadow: inset 0 0 0 3px #c77d14 }
.plot.twin { outline: 2px dashed #3450b8; outline-offset: -3px }
.plot.faulty { background: repeating-linear-gradient(135deg, #ffb3ab 0 5px, #ff8f85 5px 10px) }

.plot.hinted { z-index: 1; outline: 4px solid #0fb59a; outline-offset: 0; animation: beckon 1s 3 }

@keyframes beckon { 50% { outline-offset: 5px } }

.pot { position: relative; z-index: 1; width: 88% }
.plot:not(.clue) .pot { animation: set-down 0.2s ease-out }

.notes {
  position: absolute;
  z-index: 1;
  inset: 12%;
  display: flex;
  flex-wrap: wrap;
  place-content: center;
  color: #4d4660;
  font-size: calc(19cqw / var(--width) + 0.2rem);
  line-height: 1.1;
}

.notes > * { flex: 0 0 33%; text-align: center }

/* A struck grade is harder to read, so it keeps off the border, and is larger if there's room. */
.notes:has(> s):has(> :nth-child(7)) { line-height: 0.88 }
.notes:not(.pencil, :has(> :nth-child(5))) > s { flex-basis: 50%; font-size: 1.3em; line-height: 1 }

/* A level line would be lost in a 4's bar, and a rising one in a 7's stem. */
.notes > s { position: relative; color: #1f3fb8; text-decoration: none }

.notes > s::after {
  content: "";
  position: absolute;
  inset: 46% calc(50% - 0.42em) auto;
  border-top: 1px solid;
  transform: translateY(-50%) rotate(35deg) scaleY(0.75);
}

.tracing {
  position: absolute;
  z-index: 2;
  inset: 0;
  width: 100%;
  height: 100%;
  pointer-events: none;
}

.trace { fill: #c96f12; stroke: #fffcf3; stroke-width: 2 }

@keyframes set-down { from { opacity: 0; transform: translateY(-18%) scale(1.15) } }

@media (max-width: 640px) {
  .map { grid-template-columns: 0.8rem 1fr; padding: 0.3rem 0.4rem 0.45rem 0.05rem }
  h2 { margin: 0 0 0 0.8rem; font-size: 1rem }
  small { font-size: 0.75rem }
  .columns-key, .rows-key { font-size: 0.6rem }
  .pot { width: 98% }
  .plot.selected:has(s) { box-shadow: inset 0 0 0 2px #3450b8, inset 0 0 0 100px #4a6fe030 }
}
