svg { flex: none; width: 2.9rem; height: 1.9rem; color: var(--animal) }
.tail { fill: none; stroke: currentColor; stroke-width: 1.5; stroke-linecap: round }
.tail.long { stroke-width: 4 }
.tail.round { stroke-width: 8 }
