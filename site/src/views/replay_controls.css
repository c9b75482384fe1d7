.replay { display: grid; grid-template-columns: auto 1fr; gap: 0.4rem 0.8rem; align-items: center }

.caption {
  grid-column: 1 / -1;
  display: grid;
  place-items: center;
  min-height: 2.6em;
  margin: 0;
  font: italic 1.1rem / 1.3 var(--font-heading);
  text-align: center;
}

input { width: 100%; accent-color: var(--lamp) }
