.story { min-height: 8.5rem }
p { margin-top: 0.5rem }
ol { display: grid; gap: 0.6rem; margin: 0.6rem 0 0; padding: 0; counter-reset: step }
li { display: flex; flex-wrap: wrap; align-items: center; gap: 0.25rem 0.6rem; margin: 0 }

li::before {
  content: counter(step);
  counter-increment: step;
  width: 1.3rem;
  border-radius: 50%;
  background: var(--animal);
  color: var(--card);
  font-size: 0.75rem;
  font-weight: 700;
  line-height: 1.3rem;
  text-align: center;
}

.sentence { flex: 1 1 14rem }
.gauges { display: flex; gap: 1rem; margin-left: auto }
.gauge { width: 8.6rem; color: var(--muted-foreground); font-size: 0.78rem }
.bar, .bar span { display: block; height: 4px; border-radius: 2px }
.bar { background: var(--border) }
.bar span { background: var(--animal) }
