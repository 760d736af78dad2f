// The routes that are drawn over the cross section.
import ../drawing/geometry { Point, point_list }
import ../drawing/labels { step_points }
import ../drawing/trail { Trail }
import ../findings
import ../rules/animals { Species }
import ../rules/ground { Distance }
import ../rules/verdict { Route }
import ../workbench
import ./runner { Runner }
import ./silhouettes { Silhouette }

pub view Trails() {
  for verdict in findings.report.verdicts[workbench.shown] {
    if verdict.is_excluded() { <TurnedAway species={verdict.species}/> }
  }
  for route in findings.drawn {
    if route != findings.featured { <RouteDrawing route={route} is_featured={false}/> }
  }
  if findings.featured is some(route) { <RouteDrawing route={route} is_featured={true}/> }
}

table retreat(species: Species) -> Distance {
  :rat    => 270
  :rabbit => 345
  :cat    => 460
}

view TurnedAway(species: Species) {
  at = retreat(species)
  land = workbench.section.ground
  tilt = F64(land.elevation(at - 20) - land.elevation(at + 20)).atan2(40.0).to_degrees()

  <g
    class="turned-away for-{species.name}"
    transform="translate({-at} {-land.elevation(at)}) scale(-1 1) rotate({tilt})"
  >
    <Silhouette species={species}/>
  </g>
}

view RouteDrawing(route: Route, is_featured: Bool) {
  live trail = Trail(workbench.section, route.attempt.abilities(workbench.animals), route)

  <g class="route for-{route.attempt.species.name}" class.featured={is_featured}>
    <polyline class="track" points={point_list(@trail.track)}/>
    for i, line in @trail.moves key i {
      <polyline class="move" points={point_list(line)}/>
    }
    <Runner
      attempt={route.attempt}
      track={@trail.track}
      progress={findings.progress_of(route.attempt)}
    />
    if is_featured { <StepNumbers lines={@trail.moves}/> }
  </g>
}

view StepNumbers(lines: [List<Point>]) {
  for i, at in step_points(workbench.section, lines) key i {
    <g class="step" transform="translate({at.x} {at.y})">
      <circle r="9"/>
      <text y="4">"{i + 1}"</text>
    </g>
  }
}
