/* The pale edge keeps a word readable where a route or a slope passes behind it. */
text {
  fill: var(--ink);
  stroke: light-dark(#f3f5ecb3, #1c2a30b3);
  stroke-width: 3;
  stroke-linejoin: round;
  paint-order: stroke;
  font-size: var(--small-print);
  dominant-baseline: central;
}

.side, .hint { stroke: none }
.side { font-weight: 600; letter-spacing: 0.14em; text-transform: uppercase }
.hint { font-size: clamp(13px, var(--small-print), 16px); font-style: italic; text-anchor: middle }
.scale { text-anchor: middle }
.part { font-size: clamp(12.5px, var(--small-print), 14px) }
.bracket { fill: none; stroke: var(--ink); opacity: 0.45 }
