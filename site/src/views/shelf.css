.shelf {
  --plank: 1.35rem;
  display: flex;
  justify-content: center;
  padding: 0 0.5rem;
  border-radius: 4px;
  background: linear-gradient(#a8744a, #7a4f31 3px, #5f3c25) bottom / 100% var(--plank) no-repeat;
}

button {
  display: grid;
  flex: 0 1 4.6rem;
  grid-template-rows: 1fr var(--plank);
  place-items: end center;
  gap: 0;
  min-width: 0;
  height: auto;
  padding: 0;
  background: none;
  opacity: 1;
  touch-action: manipulation;
}

button:hover { background: none }
.ware { width: 88%; margin-bottom: -9.5%; transition: transform 0.15s, opacity 0.15s }
button:enabled:hover .ware { transform: translateY(-6px) rotate(-5deg) }
button:disabled .ware { opacity: 0.8 }
button.taken .ware { opacity: 0.42 }

/* With Strike on, each pot has a line through it. */
.striking .ware { position: relative }

.striking .ware:not(.eraser)::after {
  content: "";
  position: absolute;
  inset: 60% 20% auto;
  border-top: 2px solid #1f3fb8;
  rotate: 35deg;
}

.eraser { display: grid; place-items: center; margin-bottom: 0.3rem; color: var(--haze) }
.eraser :global(svg) { width: 1.9rem; height: 1.9rem }

small { align-self: center; color: #fbe9cf; font-size: 0.72rem; white-space: nowrap }

@media (max-width: 640px) {
  .shelf { --plank: 1.1rem }
  button { flex-basis: 3.3rem }
  small { font-size: 0.62rem }
}
