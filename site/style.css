@import "stet/look";

@palette { color: #27604a; gray: warm }

:root {
  --font-heading: "Iowan Old Style", "Palatino Linotype", Charter, Georgia, serif;
  --font-size: 14px;
  --paper: light-dark(#f4f1e8, #151816);
}

html, body { background: var(--paper) }

h1 { font-size: 1.6rem; line-height: 1.1 }
h2 { margin: 0; font: 700 1.35rem var(--font-heading) }
h3 { margin: 0; font: 600 0.95rem var(--font-sans) }

.sheet-card {
  min-width: 0;
  border: 1px solid var(--border);
  border-radius: 12px;
  background: var(--card);
}

.padded { padding: 1rem }

/* Each species has one color, wherever it appears. */
.for-rat { --animal: light-dark(#8a3aa3, #dba0f0) }
.for-cat { --animal: light-dark(#b8470c, #ffa66b) }
.for-rabbit { --animal: light-dark(#1763ad, #86c0f7) }
