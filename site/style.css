@import "stet/look";

@palette { color: #f2c14e; gray: cool }

:root {
  color-scheme: dark;
  --font-heading: "Iowan Old Style", "Palatino Linotype", Palatino, Georgia, "Liberation Serif", serif;
  --night: #141a36;
  --panel: #1f2750;
  --edge: #39437a;
  --moonlight: #ecebf7;
  --haze: #aab1d8;
  --lamp: #f7cb4d;
  --paper: #f7efdc;
  --ink: #2b2438;
  --fault: #ff6b62;
  --hint: #4fe0c6;
}

html { background: var(--night) }
body { background: none; color: var(--moonlight) }

/* Each grade has one color, wherever it's shown. */
.grade-1 { --glaze: #b4b9c2 }
.grade-2 { --glaze: #e39b6e }
.grade-3 { --glaze: #8fd19e }
.grade-4 { --glaze: #86bdf5 }
.grade-5 { --glaze: #f8a3c0 }
.grade-6 { --glaze: #c3a6fa }
.grade-7 { --glaze: #fad54f }

@media (prefers-reduced-motion: reduce) {
  *, ::before, ::after { animation: none !important; transition: none !important }
}
