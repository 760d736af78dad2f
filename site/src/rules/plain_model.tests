// A second opinion that shares nothing with the moves or the search. It floods forward over every
// centimeter, so it checks how moves are measured, which the proofs take as given.
import random
import ./animals { Abilities }
import ./fence { Fence, Mesh, Skirt }
import ./ground { Ground, Rock }
import ./moves { Way }
import ./random_designs { random_abilities, random_fence, random_ground }
import ./search { find_route }
import ./section { Section }

// The mesh in the centimeter above a level.
fn mesh_above(built: Fence, level: Int) -> Mesh {
  var top = 0
  for band in built.lower_bands {
    top += band.height
    if level < top { return band.mesh }
  }

  built.top_mesh
}

// Every point that the animal can stand on, as a distance and a height.
fn perches(land: Ground, able: Abilities) -> List<(Int, Int)> {
  var points = List.filled_by(501, x => (Int(x), Int(land.elevation(x))))
  var left = copy land.rocks
  while left.find_where(rock => scaled(land, rock, points, able) == rock.height) is some(index) {
    rock = left.remove(index)
    top = base_of(land, rock) + rock.height
    for x in rock.distance..=rock.distance + rock.width { points.push((x, top)) }
  }

  points
}

fn base_of(land: Ground, rock: Rock) -> Int {
  List.filled_by(rock.width + 1, x => land.elevation(rock.distance + x)).max() else 0
}

// How far up a rock the animal gets, by its best jump at it and then a climb.
fn scaled(land: Ground, rock: Rock, points: [(Int, Int)], able: Abilities) -> Int {
  (near, far) = (rock.distance - able.jump_across, rock.distance + rock.width + able.jump_across)
  takeoff = points.filter(point => near <= point.0 <= far).map(point => point.1).max() else 0
  min(takeoff + able.jump_up + able.climb - base_of(land, rock), rock.height)
}

// Whether a point is within reach of any part of the rock that the animal gets to.
fn can_reach(
  land: Ground,
  rock: Rock,
  points: [(Int, Int)],
  to: (Int, Int),
  able: Abilities,
) -> Bool {
  base = base_of(land, rock)
  x = to.0.clamp(rock.distance, rock.distance + rock.width)
  y = to.1.clamp(base, base + scaled(land, rock, points, able))
  (to.0 - x).pow(2) + (to.1 - y).pow(2) <= able.reach.pow(2)
}

fn can_jump(points: [(Int, Int)], x: Int, y: Int, able: Abilities) -> Bool {
  points.any(point => (point.0 - x).abs() <= able.jump_across and y - point.1 <= able.jump_up)
}

// Whether the animal gets over, through and under.
pub fn plain_answer(built: Fence, land: Ground, able: Abilities) -> List<Bool> {
  points = perches(land, able)
  hood = built.hood
  (out, up) = if hood.is_fitted {
    (Int(hood.overhang), built.height + hood.rise)
  } else {
    (0, Int(built.height))
  }

  has_posts = built.post_side == :outside

  var over = can_jump(points, out, up, able)
    or land.rocks.any(rock => can_reach(land, rock, points, (out, up), able))
  var through = false
  var landed = 0, last_hold = 0
  for level in 0..=built.height {
    below = mesh_above(built, max(level - 1, 0))
    opening = max(below.opening, mesh_above(built, min(level, built.height - 1)).opening)
    if level > 0 and opening == 0 and not has_posts { continue }
    if can_jump(points, 0, level, able) { landed = level }

    is_too_smooth = below == :sheet and not has_posts and level - last_hold > able.reach
    if landed < level and (is_too_smooth or level - landed > able.climb) { break }
    last_hold = level
    over = over or out.pow(2) + (up - level).pow(2) <= able.reach.pow(2)
    through = through or opening >= max(able.squeeze, 1)
  }

  [over, through, digs_in(built.skirt, able)]
}

fn digs_in(skirt: Skirt, able: Abilities) -> Bool {
  if able.dig == 0 { return false }
  if not skirt.is_fitted or skirt.mesh.opening >= max(able.squeeze, 1) { return true }
  able.dig >= skirt.depth and able.tunnel >= skirt.width
}

test "the search agrees with a plain flood over every centimeter" {
  set_time_limit(120s)
  var dice = random.new(1), breaches = 0
  for _ in 0..2000 {
    (built, land, able) =
      (random_fence(edit dice), random_ground(edit dice), random_abilities(edit dice))
    found = Way.all.map(way => find_route(Section(built, land), able, way) is not none)
    expect (built, land, able, found) == (built, land, able, plain_answer(built, land, able))
    breaches += found.count(is_open => is_open)
  }

  // The comparison says little unless both answers are common.
  expect 2000 < breaches < 4000
}

// Few of the designs above turn on a rock, so these have rocks by a smooth fence, and poor jumpers.
test "the search agrees with the plain flood where a rock is the only way up" {
  set_time_limit(120s)
  var dice = random.new(8), by_rock = 0
  for _ in 0..2000 {
    built = Fence {
      ..random_fence(edit dice),
      lower_bands: [],
      top_mesh: :sheet,
      post_side: :inside,
    }

    var land = random_ground(edit dice)
    for edit rock in land.rocks { rock.distance = 10 + rock.distance % 120 }
    able = Abilities { ..random_abilities(edit dice), jump_up: dice.below(60) }
    found = find_route(Section(built, land), able, :over) is not none
    expect (built, land, able, found) == (built, land, able, plain_answer(built, land, able)[0])
    if found and not plain_answer(built, Ground { ..land, rocks: [] }, able)[0] { by_rock += 1 }
  }

  expect by_rock > 200
}
