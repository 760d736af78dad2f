.route { color: var(--animal); pointer-events: none }
polyline { fill: none; stroke: currentColor; stroke-linecap: round; stroke-linejoin: round }
.track { stroke-width: 2; stroke-dasharray: 0 6 }
.move { stroke-width: 2.8 }
.featured .move { stroke-width: 4.5 }
.step circle { fill: currentColor; stroke: var(--card); stroke-width: 1.5 }
.step text { fill: var(--card); font-size: 11px; font-weight: 700; text-anchor: middle }
.turned-away { color: var(--animal); opacity: 0.45 }
