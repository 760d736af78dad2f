.coordinate { width: 3.6rem }
input.taped { width: 4.5rem; padding-inline: 0.3rem }

/* On a phone, the other columns make room for the bays. */
@media (width < 30rem) {
  section :global(.compact table :is(th, td)) { padding-inline: 0.1rem }
  section :global(.compact table th), .bays { font-size: 0.75rem }
  section :global(input.figure) { padding-inline: 0.15rem }
  .coordinate { width: 2.8rem }
}

/* On a narrow one, a row's two buttons stand one above the other. */
@media (width < 26rem) {
  section :global(.compact table th) { font-size: 0.7rem }
  section :global(td button) { display: flex; margin-left: auto }
  input.taped { width: 3.6rem }
}
