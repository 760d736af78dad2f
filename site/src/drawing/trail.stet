// Turns a route into lines. Each move is drawn between the points that it was measured between.
import ../rules/animals { Abilities, Species }
import ../rules/ground { Ledge, max_distance }
import ../rules/moves { Move, Place, grip }
import ../rules/section { Section }
import ../rules/verdict { Route }
import ./geometry { Point }
import ./scene { apron, mesh_thickness, point }

const curve_pieces = 16
const visible_scrape = 12
const behind_posts = point(-36, 0)
const nest = point(-100, 0)

// `moves` has a line for each move. `track` joins them up, with the walk before and after.
pub data Trail { moves: List<List<Point>>, track: List<Point> }

pub fn Trail.new(section: Section, abilities: Abilities, route: Route) -> Trail {
  var lines = List<List<Point>>(), track = walk_up(section, route)
  for move in route.moves {
    line = line_of(section, abilities, move, track[track.size - 1])
    track += line
    lines.push(line)
  }

  track += way_to_nest(track[track.size - 1])
  Trail { moves: lines, track }
}

// `arrival` is where the animal has got to, and a climb goes straight up from there.
fn line_of(section: Section, abilities: Abilities, move: Move, arrival: Point) -> List<Point> {
  aim = if move.kind == :climb {
    arrival
  } else {
    point_at(section, abilities, move.to, toward: nest)
  }

  start = point_at(section, abilities, move.from, toward: aim)
  end = point_at(section, abilities, move.to, toward: start)
  match move.kind {
    :jump => arc(start, end, F64(abilities.jump_up))
    :climb | :reach | :dig => [start, end]
    :tunnel => apron(section)
    :squeeze => [start, Point { ..start, x: F64(mesh_thickness) }]
  }
}

// A rock has some width, so its point is the one that's nearest to `toward`.
fn point_at(section: Section, abilities: Abilities, place: Place, toward: Point) -> Point {
  skirt = section.fence.skirt

  // A scrape is drawn deep enough to see, if the animal can dig that far.
  scrape = min(abilities.dig, visible_scrape)
  match place {
    :ground(at) => point(at, section.ground.elevation(at))
    :rock(index) => nearest_point(section.rock_tops[index], toward)
    :hold(face, level) | :climbed(face, level) =>
      nearest_point(grip(section, face, level) else panic("a route's holds have a grip"), toward)
    :against_skirt => point(0, -min(scrape, skirt.depth / 2))
    :skirt_edge => apron(section)[0]
    :inside(:over) => point(section.fence.lip_distance(), section.fence.lip_height())
    :inside(:through) => toward
    :inside(:under) => point(0, if skirt.is_fitted { -skirt.depth } else { -scrape })
  }
}

fn nearest_point(ledge: Ledge, toward: Point) -> Point {
  Point { x: toward.x.clamp(F64(-ledge.far), F64(-ledge.near)), y: F64(-ledge.height) }
}

// A curve never passes its bend, so the arc rises no more than the animal can jump.
fn arc(start: Point, end: Point, most_rise: F64) -> List<Point> {
  peak = max(min(start.y, end.y) - 25.0, start.y - most_rise)
  curve(start, Point { x: start.part_way(end, 0.35).x, y: peak }, end)
}

fn curve(start: Point, bend: Point, end: Point) -> List<Point> {
  List.filled_by(curve_pieces + 1, i => {
    share = F64(i) / F64(curve_pieces)
    start.part_way(bend, share).part_way(bend.part_way(end, share), share)
  })
}

// Each species waits at its own distance, so that they don't stand on one another.
table walk_length(species: Species) -> Int {
  :rat    => 30
  :rabbit => 70
  :cat    => 130
}

fn walk_up(section: Section, route: Route) -> List<Point> {
  :ground(start) = route.moves[0].from else panic("a route begins on the ground")
  steps = walk_length(route.attempt.species) / 10
  List.filled_by(steps, i => {
    at = min(start + (steps - i) * 10, max_distance)
    point(at, section.ground.elevation(at))
  })
}

fn way_to_nest(from: Point) -> List<Point> {
  curve(from, Point { ..behind_posts, y: from.y }, behind_posts) + [nest]
}

// Returns the point that's a share of the way along a line, by its length.
pub fn along(line: [Point], share: F64) -> Point {
  lengths = List.filled_by(line.size - 1, i => line[i].distance_to(line[i + 1]))
  var left = max(share, 0.0) * lengths.sum()
  for i, length in lengths {
    if left < length { return line[i].part_way(line[i + 1], left / length) }
    left -= length
  }

  line[line.size - 1]
}
