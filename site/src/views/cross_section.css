svg {
  --ink: light-dark(#2c3a38, #dfe7e2);
  --steel: light-dark(#40525b, #b9c9d1);
  --small-print: 11px;

  display: block;
  width: 100%;
  user-select: none;
}

h2 { padding: 0.35rem 1rem; font-size: 1.05rem; overflow-wrap: anywhere }

@media (width < 40rem) {
  svg { --small-print: 17px }
}
