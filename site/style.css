@import "stet/look";

@palette { color: #27604a; gray: warm }

:root {
  --font-heading: "Iowan Old Style", "Palatino Linotype", Charter, Georgia, serif;
  --font-size: 14px;
  --paper: light-dark(#f4f1e8, #151816);
}

body { background: var(--paper) }

h1 { font-size: 1.6rem; line-height: 1.1 }
h2 { font-size: 1.3rem }
h3 { font: 600 0.95rem var(--font-sans) }

.sheet-card {
  min-width: 0;
  border: 1px solid var(--border);
  border-radius: 12px;
  background: var(--card);
}

.padded { padding: 1rem }
