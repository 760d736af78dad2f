.page { max-width: 100rem; margin: auto; padding: 0 1rem 2rem }
.page > header { display: flex; flex-wrap: wrap; align-items: center; gap: 0.75rem; padding: 0.9rem 0 }
hgroup { flex: 1 1 15rem }
main { display: grid; gap: 1rem }

.bench {
  display: grid;
  grid-template-columns: 21rem minmax(0, 1fr) 19rem;
  align-items: start;
  gap: 1rem;
}

.results { display: grid; gap: 1rem; outline: none }
.editor :global([role="tablist"]) { padding-inline: 1rem }
.editor :global([role="tabpanel"]) { margin: 0; padding: 0 }

.site {
  display: grid;
  grid-template-columns: repeat(auto-fit, minmax(min(32rem, 100%), 1fr));
  align-items: start;
  gap: 1rem;
}
