.page { max-width: 100rem; margin: auto; padding: 0 1rem 2rem; outline: none }
.page > header { display: flex; flex-wrap: wrap; align-items: center; gap: 0.5rem 0.75rem; padding: 0.9rem 0 }
hgroup { flex: 1 1 15rem }
main, .bench, .site, .results { display: grid; align-items: start; gap: 1rem }
main { grid-template-columns: minmax(0, 1fr) }

.bench { grid-template: "editor stage results" auto "editor spots results" 1fr / 21rem minmax(0, 1fr) 19rem }
.stage { grid-area: stage }
.results { grid-area: results; outline: none }
.editor { grid-area: editor }
#spots { grid-area: spots; gap: 0.25rem }
.editor :global([role="tablist"]) { padding-inline: 1rem }
.editor :global([role="tabpanel"]) { margin: 0; padding: 0 }
.site { grid-template-columns: repeat(auto-fit, minmax(min(28rem, 100%), 1fr)) }

@media (width < 78rem) {
  .bench { grid-template: "editor stage" auto "editor results" auto "editor spots" 1fr / 21rem minmax(0, 1fr) }
  .results { grid-template-columns: repeat(auto-fit, minmax(17rem, 1fr)) }
}

/* On a phone, the drawing stays in sight while the controls scroll under it. */
@media screen and (width < 52rem) {
  .bench { display: flex; flex-direction: column; align-items: stretch }
  .stage { display: contents }
  .stage :global(.story) { min-height: 0; padding: 0 }
}

@media screen and (width < 36rem) and (orientation: portrait) {
  .drawing { position: sticky; top: 0; z-index: 5; margin-inline: -1rem; background: var(--paper) }
}

@media print {
  .bench { grid-template: "stage" "results" "spots" / minmax(0, 1fr) }
  .editor { display: none }
}
