.zenith { stop-color: light-dark(#c5e0ea, #14222f) }
.horizon { stop-color: light-dark(#f8f4e4, #2c3f47) }
.sky { fill: url(#sky) }
.hills { fill: light-dark(#7fa99a, #0d1a1a); opacity: 0.2 }
.rule { stroke: var(--ink); stroke-dasharray: 2 6; opacity: 0.3 }

.rock {
  fill: light-dark(#a3a6a3, #686e70);
  stroke: light-dark(#6f7573, #8d9496);
  stroke-width: 1.5;
  stroke-linejoin: round;
}

.topsoil { fill: light-dark(#e2cda3, #463a2b) }
.subsoil { fill: light-dark(#d5bb8c, #392f23) }
.gritty { fill: url(#grit) }
.grit { stroke: light-dark(#b79a68, #62523c); stroke-width: 1.6; stroke-linecap: round }

.turf, .tuft {
  fill: none;
  stroke: light-dark(#6c9449, #5d8345);
  stroke-linecap: round;
  stroke-linejoin: round;
}

.turf { stroke-width: 4 }
.tuft { stroke-width: 1.6 }
.egg { fill: #fdf9ee; stroke: #8a7a5e; stroke-width: 0.8 }
.straw { fill: #9b7b4d }
.legs { stroke: #c9702a; stroke-width: 1.6; stroke-linecap: round }
