// The routes that are drawn over the cross section.
import ../drawing/scene { Point, point_list }
import ../drawing/trail { Trail, along }
import ../findings
import ../rules/animals { Species }
import ../rules/ground { Distance }
import ../rules/verdict { Route }
import ../workbench
import ./runner { Runner }
import ./silhouettes { Silhouette }

pub view Trails() {
  for verdict in findings.verdicts {
    if verdict.is_excluded() { <TurnedAway species={verdict.species}/> }
  }
  for route in findings.drawn {
    if route != findings.featured { <RouteDrawing route={route} is_featured={false}/> }
  }
  if findings.featured is some(route) { <RouteDrawing route={route} is_featured={true}/> }
}

table retreat(species: Species) -> Distance {
  :rat    => 270
  :rabbit => 345
  :cat    => 460
}

view TurnedAway(species: Species) {
  at = retreat(species)
  land = workbench.section.ground
  tilt = F64(land.elevation(at - 20) - land.elevation(at + 20)).atan2(40.0).to_degrees()

  <g
    class="turned-away for-{species.name}"
    transform="translate({-at} {-land.elevation(at)}) scale(-1 1) rotate({tilt})"
  >
    <Silhouette species={species}/>
  </g>
}

view RouteDrawing(route: Route, is_featured: Bool) {
  live trail = Trail(workbench.section, route.attempt.abilities(workbench.animals), route)

  <g class="route for-{route.attempt.species.name}" class.featured={is_featured}>
    <polyline class="track" points={point_list(@trail.track)}/>
    for i, line in @trail.moves key i {
      <polyline class="move" points={point_list(line)}/>
    }
    if is_featured {
      for i, line in @trail.moves key i { <StepNumber number={i + 1} line={line}/> }
    }
    <Runner
      attempt={route.attempt}
      track={@trail.track}
      progress={findings.progress_of(route.attempt)}
    />
  </g>
}

// The number goes to one side of its line, so that it doesn't hide a short move.
view StepNumber(number: Int, line: [Point]) {
  (start, middle, end) = (line[0], along(line, 0.5), line[line.size - 1])
  (dx, dy) = if start.x == end.x {
    (-15.0, 0.0)
  } else if end.x > 0.0 {
    (22.0, -12.0)
  } else {
    (-3.0, 15.0)
  }

  <g class="step" transform="translate({middle.x + dx} {middle.y + dy})">
    <circle r="9"/>
    <text y="4">"{number}"</text>
  </g>
}
