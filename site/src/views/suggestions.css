section { display: grid; gap: 0.5rem }

button {
  display: block;
  height: auto;
  padding: 0.5rem 0.7rem;
  background: color-mix(in srgb, var(--animal) 9%, var(--card));
  line-height: 1.35;
  text-align: left;
  white-space: normal;
  overflow-wrap: anywhere;
}

button:hover { background: color-mix(in srgb, var(--animal) 17%, var(--card)) }
.fix { color: var(--animal); font-weight: 600 }
.remaining, .caution { color: var(--foreground); font-weight: 600 }
