.thief { stroke-linecap: round; stroke-linejoin: round; filter: drop-shadow(0 0 1.2px #fff8e0) }
.leg, .arm, .glove, .stripes, .mustache, .band { fill: none; stroke: #14101f }
.leg { stroke-width: 4.5 }
.arm { stroke-width: 4 }
.glove { stroke: #fff; stroke-width: 3.5 }
.stripes { stroke-width: 3.2; stroke-linecap: butt }
.mustache { stroke-width: 1.8 }
.band { stroke: #d2445a; stroke-width: 3.5; stroke-linecap: butt }
.cape { fill: #b3304a }
.jersey, .eye { fill: #fff }
.face { fill: #f3c9a3 }
.mask, .hat { fill: #14101f }
