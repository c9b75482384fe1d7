header {
  display: grid;
  grid-template: "brand levels cases help" / 1fr auto auto auto;
  gap: 0.4rem 1rem;
  align-items: center;
  max-width: 100rem;
  margin: 0 auto;
  padding: 0.8rem 0 1rem;
}

.brand { grid-area: brand; display: flex; gap: 0.7rem; align-items: center }
.brand > svg { flex: none; width: 4.3rem; height: auto }
.moon { fill: #dfe0f5 }
h1 { margin: 0; color: var(--lamp); font-size: 2rem; line-height: 1.1 }
p { margin: 0; color: var(--haze); font: italic 1rem var(--font-heading) }

nav {
  display: flex;
  gap: 0;
  padding: 3px;
  border: 1px solid var(--edge);
  border-radius: 12px;
  background: var(--panel);
}

a, .number {
  display: grid;
  place-content: center;
  border-radius: 9px;
  color: inherit;
  font-weight: 600;
  line-height: 1.2;
  text-align: center;
  text-decoration: none;
  white-space: nowrap;
}

small { color: var(--haze); font-size: 0.7rem; font-weight: 400 }
a[href]:hover { background: #2f3a72 }

.levels { grid-area: levels }
.levels a { flex: 1; padding: 0.3rem 0.7rem }
.levels a[aria-current] { background: var(--paper); color: var(--ink) }
.levels a[aria-current] small { color: #6d6048 }

.cases { grid-area: cases; align-self: center }
.cases a { width: 2rem }
.cases a:not([href]) { opacity: 0.3 }
.number { min-width: 4rem; padding: 0.3rem 0; white-space: normal }

.help { grid-area: help }

@media (max-width: 1150px) { p { display: none } }

@media (max-width: 900px) {
  header {
    grid-template: "brand brand help" "levels cases cases" / 1fr auto auto;
    gap: 0.4rem;
    padding: 0.4rem 0 0.6rem;
  }

  .brand > svg { width: 2.6rem }
  h1 { font-size: 1.5rem }
}

@media (max-width: 480px) {
  h1 { font-size: min(1.5rem, 6.4vw) }
  nav { font-size: min(0.8rem, 3.3vw) }
  small { font-size: 0.78em }
  .levels a { padding-inline: 0.2rem }
  .cases a { width: 1.6rem }
  .number { min-width: 3rem }
}
