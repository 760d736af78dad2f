svg {
  --ink: light-dark(#2c3a38, #dfe7e2);
  --steel: light-dark(#40525b, #b9c9d1);
  --small-print: 11px;

  display: block;
  width: 100%;
  border-radius: 11px 11px 0 0;
  user-select: none;
}

@media (width < 40rem) {
  svg { --small-print: 17px }
}
