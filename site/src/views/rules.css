.rules { margin: 0; padding: 0; border: 0; color: #c9cdea; line-height: 1.35 }
svg { display: block; width: 100%; max-width: 17rem; margin: 0 auto 0.4rem }
.road { stroke: var(--lamp); stroke-width: 8 }
.arrowhead { fill: var(--lamp); stroke: #171c3c; stroke-width: 2; stroke-linejoin: round }
.carry { fill: none; stroke: var(--haze); stroke-width: 1.5; stroke-linecap: round }
text { fill: var(--moonlight); font: italic 15px var(--font-heading); text-anchor: middle }

ol { display: grid; gap: 0.35rem; margin: 0; padding-left: 1.4rem }
li { margin: 0 }
li::marker { color: var(--lamp); font-weight: 700 }
strong { color: #fff }
