.species { display: flex; gap: 0.4rem }
.species button { flex: 1; flex-direction: column; gap: 0; height: auto; padding: 0.35rem; background: none }
.species button[aria-pressed="true"] { box-shadow: inset 0 0 0 2px var(--animal) }
.limit { width: 3.3rem }
