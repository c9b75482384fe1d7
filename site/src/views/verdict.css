.verdict {
  grid-area: desk;
  display: grid;
  gap: 0.8rem;
  margin: 0;
  padding: 1.2rem 1rem 1rem;
  border: 1px solid var(--edge);
  border-radius: 14px;
  background: var(--panel);
  text-align: center;
}

h2 {
  justify-self: center;
  margin: 0;
  padding: 0.15rem 0.9rem;
  border: 5px double currentColor;
  border-radius: 6px;
  color: var(--lamp);
  font-size: 1.5rem;
  letter-spacing: 0.1em;
  text-transform: uppercase;
  rotate: -3deg;
  animation: stamp 0.35s ease-in;
}

@keyframes stamp { from { opacity: 0; scale: 2 } }

p { margin: 0 }
.buttons { display: flex; flex-wrap: wrap; gap: 0.5rem; justify-content: center }
