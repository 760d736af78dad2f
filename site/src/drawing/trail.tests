import random
import ../rules/moves { Kind, Way }
import ../rules/random_designs { random_abilities, random_fence, random_ground }
import ../rules/search { find_route }
import ../rules/verdict { Attempt }

// Measures the line itself, as someone would with a ruler.
fn is_within_limits(line: [Point], kind: Kind, able: Abilities, section: Section) -> Bool {
  (start, end) = (line[0], line[line.size - 1])
  (across, length) = ((end.x - start.x).abs(), start.distance_to(end))
  match kind {
    :jump => across <= F64(able.jump_across) and line.all(at => start.y - at.y <= F64(able.jump_up))
    :climb => length <= F64(able.climb)
    :reach => length <= F64(able.reach)
    :dig => length <= F64(able.dig)
    :tunnel => across <= F64(able.tunnel) and end.y <= F64(able.dig)
    :squeeze if start.y > 0.0 => section.fence.skirt.mesh.opening >= able.squeeze
    :squeeze => section.panels.any(
      panel => F64(panel.bottom) <= -start.y <= F64(panel.top)
        and panel.mesh.opening >= able.squeeze
    )
  }
}

test "every line that's drawn for a move is within the animal's limits" {
  set_time_limit(120s)
  var dice = random.new(2), kinds_seen = Set<Kind>()
  for _ in 0..2000 {
    section = Section(random_fence(edit dice), random_ground(edit dice))
    able = random_abilities(edit dice)
    for way in Way.all {
      found = find_route(section, able, way) else continue
      route = Route { attempt: Attempt { species: :cat, age: :adult, way }, moves: found }
      for i, line in Trail(section, able, route).moves {
        expect is_within_limits(line, found[i].kind, able, section)
        kinds_seen.add(found[i].kind)
      }
    }
  }

  expect kinds_seen.size == Kind.all.size
}

test "a point along a line goes by length, and passes over repeated points" {
  line = [point(0, 0), point(0, 0), point(10, 0), point(10, 30)]
  expect along(line, 0.5) == point(10, 10)
  expect along(line, 0.0) == point(0, 0) and along(line, 1.0) == point(10, 30)
}
