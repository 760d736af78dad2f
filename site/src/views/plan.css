svg { display: block; width: 100%; border-radius: 8px; background: light-dark(#efe5cb, #2c271f); user-select: none }

polygon {
  fill: light-dark(#c6dba9, #31472f);
  stroke: light-dark(#40525b, #b9c9d1);
  stroke-width: 1.5;
  stroke-linejoin: round;
}

.posts { stroke: light-dark(#7a5532, #d1a679); stroke-width: 5; stroke-dasharray: 0 1; stroke-linecap: round }
text { fill: var(--foreground); font-size: 13px; text-anchor: middle }
.length { dominant-baseline: central }
.handle text { fill: #27604a; font-size: 12px; font-weight: 700 }

.leader { stroke: var(--foreground); stroke-width: 1.2; pointer-events: none }
.place { fill: var(--foreground) }
.shape { fill: #b3261e; stroke: #fff }
.sound .shape { fill: #27604a }
.sign { fill: none; stroke: #fff; stroke-width: 2.4; stroke-linecap: round; stroke-linejoin: round }
.ring { fill: none }
.shown .ring { fill: var(--card); stroke: var(--foreground) }
.tag { fill: #fff; stroke: var(--foreground) }
.handle .number { font-size: 12px; translate: none }
.legend { overflow-wrap: anywhere }

/* This is `phone_query` in drawing/handle_sizes.stet, which also has the scales. */
@media (width < 40rem) {
  text, .handle text { font-size: 19px }
  .handle text { translate: 0 3px }
  .handle > :global(:is(.knob, .target)), .marker > * { scale: var(--phone-scale) }
}
