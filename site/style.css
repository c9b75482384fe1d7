@import "stet/look";

@palette { color: #f2c14e; gray: cool }

:root {
  color-scheme: dark;
  --font-size: 15px;
  --font-heading: "Iowan Old Style", "Palatino Linotype", Palatino, Georgia, "Liberation Serif", serif;
  --night: #141a36;
  --panel: #1f2750;
  --edge: #39437a;
  --moonlight: #ecebf7;
  --haze: #aab1d8;
  --lamp: #f7cb4d;
  --paper: #f7efdc;
  --ink: #2b2438;
  --fault: #ff6b62;
  --hint: #4fe0c6;
}

html {
  min-height: 100%;
  background: url(/stars.svg), linear-gradient(#0e132b, var(--night) 50%, #1d1f47);
}

body { background: none; color: var(--moonlight) }

h1, h2, h3 { font-family: var(--font-heading) }

button:not(.primary, .plain) { border-color: var(--edge); background: #2a3468; color: var(--moonlight) }
button:not(.primary, .plain):enabled:hover { background: #364282 }

/* Each grade has one color, wherever it's shown. */
.grade-1 { --glaze: #b4b9c2 }
.grade-2 { --glaze: #e39b6e }
.grade-3 { --glaze: #8fd19e }
.grade-4 { --glaze: #86bdf5 }
.grade-5 { --glaze: #f8a3c0 }
.grade-6 { --glaze: #c3a6fa }
.grade-7 { --glaze: #fad54f }

@media (prefers-reduced-motion: reduce) {
  *, ::before, ::after { animation: none !important; transition: none !important }
}
