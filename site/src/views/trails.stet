// The routes that are drawn over the cross section.
import ../drawing/scene { Point, point_list }
import ../drawing/trail { Trail, along }
import ../findings
import ../rules/verdict { Attempt, Route }
import ../workbench
import ./silhouettes { Silhouette }

pub view Trails() {
  for route in findings.drawn {
    if route != findings.featured { <RouteDrawing route={route} is_featured={false}/> }
  }
  if findings.featured is some(route) { <RouteDrawing route={route} is_featured={true}/> }
}

view RouteDrawing(route: Route, is_featured: Bool) {
  live trail = Trail(workbench.section, route.attempt.abilities(workbench.animals), route)

  <g class="route for-{route.attempt.species.name}" class.featured={is_featured}>
    <polyline class="track" points={point_list(@trail.track)}/>
    for i, line in @trail.moves key i {
      <polyline class="halo" points={point_list(line)}/>
      <polyline class="move" points={point_list(line)}/>
    }
    if is_featured {
      for i, line in @trail.moves key i { <StepNumber number={i + 1} line={line}/> }
    }
    <Figure attempt={route.attempt} at={@trail.track[0]} toward={@trail.track[1]}/>
  </g>
}

// The number goes to one side of its line, so that it doesn't hide a short move.
view StepNumber(number: Int, line: [Point]) {
  (start, middle, end) = (line[0], along(line, 0.5), line[line.size - 1])
  (dx, dy) = if start.x == end.x {
    (-15.0, 0.0)
  } else if end.x > 0.0 {
    (22.0, -12.0)
  } else {
    (-3.0, 15.0)
  }

  <g class="step" transform="translate({middle.x + dx} {middle.y + dy})">
    <circle r="9"/>
    <text y="4">"{number}"</text>
  </g>
}

view Figure(attempt: Attempt, at: Point, toward: Point) {
  size = if attempt.age == :young { 0.8 } else { 1.1 }
  facing = if toward.x < at.x { -size } else { size }
  tilt = (toward.y - at.y).atan2((toward.x - at.x).abs()).to_degrees()

  <g class="figure" transform="translate({at.x} {at.y}) scale({facing} {size}) rotate({tilt})">
    <Silhouette species={attempt.species}/>
  </g>
}
