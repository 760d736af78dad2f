// The featured route, one move at a time.
import icons { Icon }
import ../findings
import ../rules/verdict { Route }
import ../wording/steps { Step, describe }
import ../workbench
import ./phrase { Phrase }

pub view Story() {
  <div class="story padded">
    if findings.featured is some(route) { <RouteStory route={route}/> } else { <AllClear/> }
  </div>
}

view RouteStory(route: Route) {
  attempt = route.attempt

  <div class="row">
    <h2>"{attempt.age.label} {attempt.species.name} gets {attempt.way.name}"</h2>
    <button class="ghost small end screen-only" on.click={findings.play(attempt)}>
      <Icon name={icons.play}/>"Watch it"
    </button>
  </div>
  <ol class="for-{attempt.species.name}">
    for i, move in route.moves key i {
      <StepLine step={describe(workbench.section, attempt.abilities(workbench.animals), move)}/>
    }
  </ol>
}

view StepLine(step: Step) {
  <li>
    <span class="sentence"><Phrase text={step.sentence}/></span>
    <span class="gauges">
      for i, gauge in step.gauges key i {
        <span class="gauge">
          <Phrase text={gauge.label}/>
          <span class="bar"><span style.width="{gauge.percent}%"></span></span>
        </span>
      }
    </span>
  </li>
}

view AllClear() {
  if findings.standings.all(standing => standing.badge() == :excluded) {
    <h2>"Nothing gets in"</h2>
    <p class="muted">
      "No adult or young has a route over, through or under at any spot, with the abilities entered. "
      "Make sure that the worst rock and the steepest bank on your fence line each have a spot."
    </p>
  } else {
    <h2>"Nothing gets in at this spot"</h2>
    <p class="muted">"Something does at another. Press its way in to see where."</p>
  }
}
