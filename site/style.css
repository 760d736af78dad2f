@import "stet/look";

@palette { color: #27604a; gray: warm }

:root {
  --font-heading: "Iowan Old Style", "Palatino Linotype", Charter, Georgia, serif;
  --font-size: 14px;
  --paper: light-dark(#f4f1e8, #151816);
}

html, body { background: var(--paper) }

h1 { font-size: 1.6rem; line-height: 1.1 }
h2 { margin: 0; font: 700 1.35rem var(--font-heading) }
h3 { margin: 0; font: 600 0.95rem var(--font-sans) }

.sheet-card {
  min-width: 0;
  border: 1px solid var(--border);
  border-radius: 12px;
  background: var(--card);
}

.padded { padding: 1rem }

/* Each species has one color, wherever it appears. */
.for-rat { --animal: light-dark(#8a3aa3, #dba0f0) }
.for-cat { --animal: light-dark(#b8470c, #ffa66b) }
.for-rabbit { --animal: light-dark(#1763ad, #86c0f7) }

/* A group of controls under a heading, in any of the side panels. */
.controls { display: grid; gap: 0.35rem; padding: 0.7rem 1rem; outline: none }
.controls + .controls { border-top: 1px solid var(--border) }
.controls > header { display: flex; align-items: center; justify-content: space-between; min-height: 1.8rem }
.choice { display: flex; align-items: center; gap: 0.45rem }
.choice > span { flex: 0 0 4.4rem }
.choice :is(select, input) { flex: 1; width: 0; min-height: 1.9rem; padding-block: 0 }

input.figure {
  min-height: 1.9rem;
  padding: 0 0.45rem;
  font-variant-numeric: tabular-nums;
  text-align: right;
}

input.figure:invalid { border-color: var(--destructive); outline-color: var(--destructive) }

/* A handle to drag, in either drawing. */
.draggable { cursor: move }
.draggable.upright { cursor: ns-resize }
.handle .target { fill: var(--primary); opacity: 0; pointer-events: none }
.draggable:hover .pointed .target { opacity: 0.2; pointer-events: auto }
.handle .knob { fill: #fff; stroke: #27604a }

/* A drag may remove what's under the finger, and the page would then scroll if that had the touch. */
:is(#section, #plan) > :not(.handle) { pointer-events: none }

.unbroken { white-space: nowrap }
.detail { display: block; color: var(--muted-foreground); font-size: 0.8rem; line-height: 1.25 }
.compact table :is(th, td) { height: auto; padding: 0.35rem 0.3rem; background: var(--card) }
.compact table :is(tr, td) { box-shadow: none }
.compact table th { white-space: normal }
.compact table td.wrap { min-width: 0 }

@media screen {
  .print-only { display: none }
}

@media print {
  :root { --paper: #fff; color-scheme: light }
  .screen-only, #section .handle { display: none !important }
  .sheet-card { break-inside: avoid; print-color-adjust: exact }
}
