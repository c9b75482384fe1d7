/* While its size is held for a drag, longer words mustn't bring a scroll bar. */
.page { min-height: 100dvh; padding: 0 1.5rem 1.5rem; overflow-y: clip; background: none }

main {
  /* The street is as large as will leave room for the heading and the shelf. */
  --street: clamp(22rem, min(100dvh - 13.5rem, 43vw), 46rem);
  /* Likewise, a map leaves room for the desk. Where that goes is in views/desk.css. */
  --map: minmax(0, clamp(16rem, 100dvh - 23.5rem, 28rem));
  display: grid;
  grid-template:
    "before street after" auto
    "rules street desk" auto
    "rules controls desk" 1fr
    / var(--map) var(--street) var(--map);
  gap: 1rem 1.75rem;
  justify-content: center;
  align-items: start;
}

.before { grid-area: before }
.after { grid-area: after }
.controls { grid-area: controls }

.street {
  grid-area: street;
  position: relative;
  border-radius: 18px;
  background: radial-gradient(circle at 50% 35%, #2b3770, #1d2550 75%);
  box-shadow: 0 0 0 1px var(--edge), 0 16px 40px #0007;
}

/* Most cases are set at once, so the wait only shows after a moment. */
main[inert] { opacity: 0.25; transition: opacity 0.2s 0.15s }

.loading {
  position: fixed;
  z-index: 2;
  inset: 40% 0 auto;
  font: italic 1.5rem var(--font-heading);
  text-align: center;
  animation: appear 0.2s 0.25s backwards;
}

@keyframes appear { from { opacity: 0 } }

.rules { grid-area: rules }

@media (max-width: 900px) {
  .page { padding: 0 0.5rem 1rem }

  main {
    grid-template:
      "before after" "controls controls" "street street" "desk desk" "rules rules"
      / minmax(0, 19rem) minmax(0, 19rem);
    gap: 0.5rem;
  }

  .street { justify-self: center; width: min(100%, 32rem) }
  .rules { padding: 0.5rem }
}
