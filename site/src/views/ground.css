.lane { fill: none; stroke: #ffffff12; stroke-width: 20; stroke-linecap: round }
text { fill: #dcdff5; font: 600 12px var(--font-sans); text-anchor: middle }
.glow { fill: var(--lamp); opacity: 0.08 }
.post { fill: none; stroke: #0e1228; stroke-width: 2.2; stroke-linecap: round }
.flame { fill: #ffe29a }
.leaves { fill: #2a5560 }
