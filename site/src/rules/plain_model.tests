// A second opinion that shares nothing with the moves or the search. It floods forward over every
// centimeter, so it checks how moves are measured, which the proofs take as given.
import random
import ./animals { Abilities }
import ./fence { Fence, Mesh, Skirt }
import ./ground { Ground, Rock }
import ./moves { Way }
import ./random_designs { close_quarters, random_abilities, random_fence, random_ground }
import ./search { find_route }
import ./section { Section }

// The mesh in the centimeter above a level.
fn mesh_above(built: Fence, level: Int) -> Mesh {
  var top = 0
  for band in built.lower_bands {
    top += band.height
    if level < top { return band.mesh }
  }

  built.top_mesh
}

fn opening_at(built: Fence, level: Int) -> Int {
  (below, above) = (max(level - 1, 0), min(level, built.height - 1))
  max(mesh_above(built, below).opening, mesh_above(built, above).opening)
}

// Every point that the animal can stand on, as a distance and a height.
fn perches(land: Ground, able: Abilities) -> List<(Int, Int)> {
  var points = List.filled_by(501, x => (Int(x), Int(land.elevation(x))))
  var left = copy land.rocks
  while left.find_where(rock => scaled(land, rock, points, able) == rock.height) is some(index) {
    rock = left.remove(index)
    top = base_of(land, rock) + rock.height
    for x in rock.distance..=rock.distance + rock.width { points.push((x, top)) }
  }

  points
}

fn base_of(land: Ground, rock: Rock) -> Int {
  List.filled_by(rock.width + 1, x => land.elevation(rock.distance + x)).max() else 0
}

// How far up a rock the animal gets, by its best jump or reach at it and then a climb.
fn scaled(land: Ground, rock: Rock, points: [(Int, Int)], able: Abilities) -> Int {
  base = base_of(land, rock)
  var held = base
  for (x, y) in points {
    gap = (x - x.clamp(rock.distance, rock.distance + rock.width)).abs()
    if gap <= able.jump_across { held = max(held, y + able.jump_up) }
    if gap > able.reach { continue }
    stretch = (able.reach.pow(2) - gap.pow(2)).isqrt()
    if y - stretch <= base + rock.height { held = max(held, y + stretch) }
  }

  min(held + able.climb - base, rock.height)
}

// Every point that the animal stands on or clings to, off the fence, within reach of a distance.
fn reaching_from(
  land: Ground,
  points: [(Int, Int)],
  out: Int,
  able: Abilities,
) -> List<(Int, Int)> {
  sides = land.rocks.flat_map(rock => {
    (x, base) = (out.clamp(rock.distance, rock.distance + rock.width), base_of(land, rock))
    List.filled_by(scaled(land, rock, points, able) + 1, level => (x, base + level))
  })

  (sides + points).filter(point => (point.0 - out).abs() <= able.reach)
}

fn can_reach(points: [(Int, Int)], x: Int, y: Int, able: Abilities) -> Bool {
  points.any(point => (point.0 - x).pow(2) + (point.1 - y).pow(2) <= able.reach.pow(2))
}

fn can_jump(points: [(Int, Int)], x: Int, y: Int, able: Abilities) -> Bool {
  points.any(point => (point.0 - x).abs() <= able.jump_across and y - point.1 <= able.jump_up)
}

// Whether the animal gets over, through and under.
pub fn plain_answer(built: Fence, land: Ground, able: Abilities) -> List<Bool> {
  points = perches(land, able)
  hood = built.hood
  (out, up) = if hood.is_fitted {
    (Int(hood.overhang), built.height + hood.rise)
  } else {
    (0, Int(built.height))
  }

  has_posts = built.post_side == :outside
  holds = List
    .filled_by(built.height + 1, level => Int(level))
    .filter(level => level == 0 or has_posts or opening_at(built, level) > 0)

  // It can come down from the highest hold that it gets to, and so has all those below.
  nearby = reaching_from(land, points, 0, able)
  landed = holds.last_where(
    level => can_jump(points, 0, level, able) or can_reach(nearby, 0, level, able)
  ) else 0

  var over = can_jump(points, out, up, able)
    or can_reach(reaching_from(land, points, out, able), out, up, able)
  var through = false
  var last_hold = 0
  for level in holds {
    below = mesh_above(built, max(level - 1, 0))
    is_too_smooth = below == :sheet and not has_posts and level - last_hold > able.reach
    if landed < level and (is_too_smooth or level - landed > able.climb) { break }
    last_hold = level
    over = over or out.pow(2) + (up - level).pow(2) <= able.reach.pow(2)
    through = through or opening_at(built, level) >= max(able.squeeze, 1)
  }

  [over, through, digs_in(built.skirt, able)]
}

fn digs_in(skirt: Skirt, able: Abilities) -> Bool {
  if able.dig == 0 { return false }
  if not skirt.is_fitted or skirt.mesh.opening >= max(able.squeeze, 1) { return true }
  able.dig >= skirt.depth and able.tunnel >= skirt.width
}

test "the search agrees with a plain flood over every centimeter" {
  set_time_limit(120s)
  var dice = random.new(1), breaches = 0
  for _ in 0..2000 {
    (built, land, able) =
      (random_fence(edit dice), random_ground(edit dice), random_abilities(edit dice))
    found = Way.all.map(way => find_route(Section(built, land), able, way) is not none)
    expect (built, land, able, found) == (built, land, able, plain_answer(built, land, able))
    breaches += found.count(is_open => is_open)
  }

  // The comparison says little unless both answers are common.
  expect 2000 < breaches < 4000
}

// Few of the designs above turn on a rock, so these have rocks by a smooth fence, and poor jumpers.
test "the search agrees with the plain flood where a rock is the only way up" {
  set_time_limit(120s)
  var dice = random.new(8), by_rock = 0
  for _ in 0..2000 {
    built = Fence {
      ..random_fence(edit dice),
      lower_bands: [],
      top_mesh: :sheet,
      post_side: :inside,
    }

    var land = random_ground(edit dice)
    for edit rock in land.rocks { rock.distance = 10 + rock.distance % 120 }
    able = Abilities { ..random_abilities(edit dice), jump_up: dice.below(60) }
    found = find_route(Section(built, land), able, :over) is not none
    expect (built, land, able, found) == (built, land, able, plain_answer(built, land, able)[0])
    if found and not plain_answer(built, Ground { ..land, rocks: [] }, able)[0] { by_rock += 1 }
  }

  expect by_rock > 200
}

test "the search agrees with the plain flood where rocks and banks are within reach" {
  set_time_limit(120s)
  var dice = random.new(9), by_reach = 0, stopped = 0
  for _ in 0..2000 {
    (built, land, able) = close_quarters(edit dice)
    routes = Way.all.map(way => find_route(Section(built, land), able, way))
    found = routes.map(route => route is not none)
    expect (built, land, able, found) == (built, land, able, plain_answer(built, land, able))
    for route in routes[..2] {
      moves = route else []
      if moves.is_empty() { stopped += 1 }
      if moves.any(move => move.kind == :reach and move.to is not :inside(_)) { by_reach += 1 }
    }
  }

  expect by_reach > 300 and stopped > 1000
}
