.help {
  width: min(50rem, 100vw - 1.5rem);
  max-width: none;
  border: 1px solid var(--edge);
  background: var(--panel);
  color: var(--moonlight);
}

header { display: flex; align-items: center; justify-content: space-between }
h2 { margin: 0; color: var(--lamp); font-size: 1.6rem }
h3 { margin: 0.9rem 0 0.25rem; font-size: 1.1rem }
p, ul { margin: 0.4rem 0; color: #c9cdea; line-height: 1.4 }
ul { padding-left: 1.4rem }
figure { display: flex; gap: 0.75rem; align-items: center; margin: 0.4rem 0 }
figure > svg { flex: 0 0 8rem }
figcaption { margin: 0; color: #c9cdea; line-height: 1.4 }
.halves { display: grid; grid-template-columns: repeat(auto-fit, minmax(16rem, 1fr)); gap: 0 2rem }
.help :global(kbd) { color: var(--moonlight) }
