// Says which animals are excluded at every spot, and offers each way in of those that aren't.
import ../findings
import ../rules/animals { Abilities, Ability, Age }
import ../rules/report { Standing }
import ../rules/spots { unsurveyed_sides }
import ../rules/verdict { Attempt }
import ../wording/sides { side_names }
import ../workbench
import ./phrase { Phrase }
import ./silhouettes { Portrait }

pub view Verdicts() {
  live excluded = findings.standings.count(standing => standing.badge() == :excluded)
  live total = findings.standings.size

  <section class="sheet-card padded" aria-label="Verdicts">
    <h2 id="score" aria-live="polite">"{@excluded} of {@total} species excluded"</h2>
    for standing in findings.standings { <SpeciesVerdict standing={standing}/> }
    <UnsurveyedSides/>
  </section>
}

view UnsurveyedSides() {
  live perimeter = workbench.design.perimeter
  live sides = unsurveyed_sides(workbench.design.spots, @perimeter)

  if not @sides.is_empty() {
    <p id="unsurveyed" class="warning">
      <Phrase text="No spot surveyed on {side_names(@sides, @perimeter)}"/>
    </p>
  }
}

view SpeciesVerdict(standing: Standing) {
  <div class="verdict for-{standing.species.name}">
    <div class="title">
      <Portrait species={standing.species}/>
      <h3>{standing.species.plural}</h3>
      <span class="badge {standing.badge().tone}">{standing.badge().label}</span>
    </div>
    for age in Age.all {
      ways_in = standing.ways_in.filter(attempt => attempt.age == age)
      <div class="ways">
        <span class="age">{age.label}</span>
        if ways_in.is_empty() { <span class="muted">"No route"</span> }
        for attempt in ways_in key attempt { <WayButton attempt={attempt}/> }
      </div>
      <small class="print-only muted">
        <Phrase text={summary(workbench.animals.get(standing.species).at(age))}/>
      </small>
    }
  </div>
}

// A printed verdict gives the abilities that it rests on, since the fields aren't printed.
fn summary(abilities: Abilities) -> Text {
  Ability.all
    .map(ability => "{ability.label} {abilities.limit(ability)} {ability.unit.name}")
    .join(" · ")
}

view WayButton(attempt: Attempt) {
  <button
    class="small"
    aria-label="{attempt.way.label}: {attempt.age.name} {attempt.species.name}"
    aria-pressed={findings.featured?.attempt == attempt}
    on.click={findings.choose(attempt)}
  >
    {attempt.way.label}
  </button>
}
