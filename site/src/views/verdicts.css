.verdict, #unsurveyed { margin-top: 0.5rem; padding-top: 0.5rem; border-top: 1px solid var(--border) }
.title, .ways { display: flex; align-items: center }
.title { gap: 0.6rem }
.title h3 { flex: 1 }
.ways { flex-wrap: wrap; gap: 0.3rem; min-height: 1.9rem }
.age { width: 3.2rem }

.ways button {
  min-height: 1.6rem;
  padding: 0 0.6rem;
  border: 1px solid var(--animal);
  border-radius: 1rem;
  background: none;
  color: var(--animal);
}

.ways button[aria-pressed="true"] { background: var(--animal); color: var(--card) }
