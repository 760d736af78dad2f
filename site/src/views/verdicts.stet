// Says which animals are excluded, and offers each route of those that aren't.
import ../findings
import ../rules/animals { Abilities, Ability, Age }
import ../rules/verdict { Route, Verdict }
import ../workbench
import ./phrase { Phrase }
import ./silhouettes { Portrait }

pub view Verdicts() {
  live excluded = findings.verdicts.count(verdict => verdict.is_excluded())
  live total = findings.verdicts.size

  <section class="sheet-card padded" aria-label="Verdicts">
    <h2 id="score" aria-live="polite">"{@excluded} of {@total} species excluded"</h2>
    for verdict in findings.verdicts { <SpeciesVerdict verdict={verdict}/> }
  </section>
}

view SpeciesVerdict(verdict: Verdict) {
  <div class="verdict for-{verdict.species.name}">
    <div class="title">
      <Portrait species={verdict.species}/>
      <h3>{verdict.species.plural}</h3>
      <span class="badge {verdict.badge().tone}">{verdict.badge().label}</span>
    </div>
    for age in Age.all {
      routes = verdict.routes.filter(route => route.attempt.age == age)
      <div class="ways">
        <span class="age">{age.label}</span>
        if routes.is_empty() { <span class="muted">"No route"</span> }
        for route in routes { <RouteButton route={route}/> }
      </div>
      <small class="print-only muted">
        <Phrase text={summary(workbench.animals.get(verdict.species).at(age))}/>
      </small>
    }
  </div>
}

// A printed verdict gives the abilities that it rests on, since the fields aren't printed.
fn summary(abilities: Abilities) -> Text {
  Ability.all
    .map(ability => "{ability.label} {abilities.limit(ability)} {ability.unit.name}")
    .join(" · ")
}

view RouteButton(route: Route) {
  attempt = route.attempt

  <button
    class="small"
    aria-label="{attempt.way.label}: {attempt.age.name} {attempt.species.name}"
    aria-pressed={findings.featured?.attempt == attempt}
    on.click={findings.choose(attempt)}
  >
    {attempt.way.label}
  </button>
}
