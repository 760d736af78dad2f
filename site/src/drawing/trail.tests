import random
import ../rules/fence { Fence, Skirt }
import ../rules/ground { Ground, Ledge }
import ../rules/moves { Kind, Way }
import ../rules/random_designs { close_quarters, random_abilities, random_fence, random_ground }
import ../rules/samples { bare_fence, helpless, skirt }
import ../rules/search { find_route }
import ../rules/verdict { Attempt }

// A sum of square roots can be out in its last digits.
const rounding = 0.000_001

fn length_of(line: [Point]) -> F64 {
  List.filled_by(line.size - 1, i => line[i].distance_to(line[i + 1])).sum()
}

fn depth_of(at: Point, section: Section) -> F64 {
  distance = (-at.x).to_int() else panic("it should be at a whole centimeter")
  at.y + F64(section.ground.elevation(distance))
}

// Measures the line itself, as someone would with a ruler.
fn is_within_limits(line: [Point], kind: Kind, able: Abilities, section: Section) -> Bool {
  (start, end) = (line[0], line[line.size - 1])
  (across, length) = ((end.x - start.x).abs(), length_of(line))
  match kind {
    :jump => across <= F64(able.jump_across) and line.all(at => start.y - at.y <= F64(able.jump_up))
    :climb => across == 0.0 and start.y - end.y <= F64(able.climb)
    :reach => length <= F64(able.reach)
    :dig => length <= F64(able.dig)
    :tunnel => length_of(line) <= F64(able.tunnel) + rounding
      and line.all(at => depth_of(at, section) <= F64(able.dig))
    :squeeze if start.y > 0.0 => section.fence.skirt.mesh.opening >= able.squeeze
    :squeeze => section.panels.any(
      panel => F64(panel.bottom) <= -start.y <= F64(panel.top)
        and panel.mesh.opening >= able.squeeze
    )
  }
}

// Returns the weakest animal that could make these moves, which leaves a drawing no room for error.
fn just_able(section: Section, moves: [Move]) -> Abilities {
  var able = copy helpless
  for move in moves {
    match move.effort(section) else panic("each move of a route can be made") {
      :jump(up, across) => {
        able.jump_up = max(able.jump_up, up)
        able.jump_across = max(able.jump_across, across)
      }
      :climb(height, smooth) => {
        able.climb = max(able.climb, height)
        able.reach = max(able.reach, smooth)
      }
      :reach(distance) => able.reach = max(able.reach, distance)
      :dig(depth) => able.dig = depth
      :tunnel(length) => able.tunnel = length
      :squeeze(opening) => able.squeeze = opening
    }
  }

  able
}

// Calls `check` with each route that's found on 4,000 random designs, the last half at close
// quarters.
fn for_random_routes(check: fn(Section, Abilities, Route)) {
  var dice = random.new(2), kinds_seen = Set<Kind>()
  for done in 0..4000 {
    (built, land, able) = if done < 2000 {
      (random_fence(edit dice), random_ground(edit dice), random_abilities(edit dice))
    } else {
      close_quarters(edit dice)
    }

    section = Section(built, land)
    for way in Way.all {
      moves = find_route(section, able, way) else continue
      check(section, able, Route { attempt: Attempt { species: :cat, age: :adult, way }, moves })
      for move in moves { kinds_seen.add(move.kind) }
    }
  }

  expect kinds_seen.size == Kind.all.size
}

test "every line that's drawn for a move is within the animal's limits" {
  set_time_limit(120s)
  for_random_routes((section, found_for, route) => {
    for able in [found_for, just_able(section, route.moves)] {
      for i, line in Trail(section, able, route).moves {
        expect is_within_limits(line, route.moves[i].kind, able, section)
      }
    }
  })
}

fn is_on(top: Ledge, at: Point) -> Bool {
  F64(top.near) <= -at.x <= F64(top.far) and -at.y == F64(top.height)
}

// Whether a way from one point to another keeps level, on the side of a rock.
fn goes_round(top: Ledge, from: Point, to: Point) -> Bool {
  from.y == to.y
    and -from.y < F64(top.height)
    and [from, to].all(at => F64(top.near) <= -at.x <= F64(top.far))
}

fn is_past_the_fence(at: Point, way: Way, built: Fence) -> Bool {
  match way {
    :over if built.hood.is_fitted =>
      at == point(built.hood.overhang, built.height + built.hood.rise)
    :over => at == point(0, built.height)
    :through => at.x > 0.0 and 0.0 <= -at.y <= F64(built.height)
    :under => at.x >= 0.0 and at.y > 0.0
  }
}

// A line could keep within any limit by stopping short, or by skipping part of the way.
test "the lines run from the ground to past the fence, with no gap but to get across or round a rock" {
  set_time_limit(120s)
  for_random_routes((section, able, route) => {
    lines = Trail(section, able, route).moves
    var at = copy lines[0][0]
    expect lines.size == route.moves.size and depth_of(at, section) == 0.0
    for i, line in lines {
      expect line[0] == at
        or section.rock_tops.any(top => is_on(top, at) and is_on(top, line[0]))
        or (route.moves[i].kind == :reach
          and section.rock_tops.any(top => goes_round(top, at, line[0])))
      at = line[line.size - 1]
    }

    expect is_past_the_fence(at, route.attempt.way, section.fence)
  })
}

fn tunnel_under(width: Int, first_rise: Int, second_rise: Int) -> List<Point> {
  bank = Ground { survey: [first_rise, second_rise, 0, 0, 0], rocks: [] }
  apron(Section(Fence { ..bare_fence, skirt: Skirt { ..skirt, width } }, bank))
}

// The skirt reaches 27.7 cm out, and a line from 28 cm would be 50.5 cm long.
test "a tunnel down a steep bank isn't drawn longer than the skirt" {
  expect tunnel_under(50, 150, 0) == [point(27, 20), point(0, -20)]
}

test "a tunnel is drawn as long as the skirt, or a little less, at every width on every slope" {
  for width in 0..=150 {
    expect length_of(tunnel_under(width, 0, 0)) == F64(width)
    for first in -60..=200 {
      // Only a skirt that's wider than a meter can get to the second slope.
      for second in if width > 100 { [-60, 0, first, 77, 200][..] } else { [0][..] } {
        spare = F64(width) - length_of(tunnel_under(width, first, second))
        expect (width, first, second, -rounding <= spare < 4.0) == (width, first, second, true)
      }
    }
  }
}

test "a point along a line goes by length, and passes over repeated points" {
  line = [point(0, 0), point(0, 0), point(10, 0), point(10, 30)]
  expect along(line, 0.5) == point(10, 10)
  expect along(line, 0.0) == point(0, 0) and along(line, 1.0) == point(10, 30)
}
