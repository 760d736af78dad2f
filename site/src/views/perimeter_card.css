.coordinate { width: 3.6rem }

/* On a phone, the other columns make room for the bays. */
@media (width < 26rem) {
  section :global(.compact table :is(th, td)) { padding-inline: 0.1rem }
  .coordinate { width: 3.3rem }
  .bays { font-size: 0.8rem }
}
