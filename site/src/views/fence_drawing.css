.wire { fill: light-dark(#f4f7f7, #22303a); stroke: var(--steel); stroke-width: 1 }
.wire.solid { fill: #9db0ba; stroke: #9db0ba }
.band { stroke: var(--steel); stroke-width: 1.4 }
.post { fill: light-dark(#a97c50, #8b6642); stroke: light-dark(#7a5532, #5c4026) }

.hood, .rolled-lip, .skirt { fill: none; stroke: var(--steel); stroke-linejoin: round }
.hood { stroke-width: 4.5; stroke-linecap: round }
.rolled-lip { stroke-width: 3; stroke-linecap: round }
/* Its thickness goes above and inside its line, so that a route along it doesn't hide it. */
.skirt { stroke-width: 6; translate: 4px -4px }
.skirt.woven { stroke-dasharray: 2.5 1.2 }
