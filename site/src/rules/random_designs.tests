// Random values for the tests. Most figures are of realistic sizes, so that animals are kept out
// about as often as they get in, but any figure may be anywhere in its range, and often at an end.
import random
import ./animals { Abilities, Ability, max_limit }
import ./design { Design }
import ./dimensions { Dimension, range_of }
import ./fence { Band, Fence, Hood, Mesh, Skirt }
import ./ground { Ground, Rock }
import ./perimeter {
  Corner, Meters, Perimeter, max_coordinate, max_corners, max_taped, min_corners,
}
import ./samples { design_of }
import ./spots { add_spot }
import ./supplies {
  Money, Price, Roll, Supplies, max_price, max_roll_meters, max_roll_width, min_roll_width,
}

fn anywhere(edit dice: random.Rng, range: (Int, Int)) -> Int {
  (least, most) = range
  match dice.below(8) {
    0 => least
    1 => most
    else => least + dice.below(most - least + 1)
  }
}

fn length(edit dice: random.Rng, dimension: Dimension) -> Int {
  anywhere(edit dice, range_of(dimension))
}

// Returns a length that's usually from `least` to `most`.
fn usually(edit dice: random.Rng, dimension: Dimension, least: Int, most: Int) -> Int {
  if dice.below(3) == 0 { length(edit dice, dimension) } else { anywhere(edit dice, (least, most)) }
}

pub fn random_fence(edit dice: random.Rng) -> Fence {
  meshes = Mesh.all[..] + [Mesh.sheet, Mesh.sheet]
  Fence {
    height: length(edit dice, :height),
    lower_bands: List.filled_by(dice.below(4), index => Band {
      mesh: meshes[dice.below(8)],
      height: usually(edit dice, :band(index), 10, 90),
    }),
    top_mesh: meshes[dice.below(8)],
    hood: Hood {
      is_fitted: dice.below(2) == 0,
      overhang: length(edit dice, :overhang),
      rise: length(edit dice, :hood_rise),
    },
    skirt: Skirt {
      is_fitted: dice.below(5) > 0,
      mesh: meshes[dice.below(8)],
      depth: length(edit dice, :skirt_depth),

      // A round width often ties with an animal's limit.
      width: length(edit dice, :skirt_width).round_down([1, 10][dice.below(2)]),
    },
    post_side: if dice.below(5) == 0 { :outside } else { :inside },
    post_spacing: length(edit dice, :post_spacing),
  }
}

pub fn random_ground(edit dice: random.Rng) -> Ground {
  Ground {
    survey: List.filled_by(5, step => usually(edit dice, :elevation(step), -40, 20 + step * 40)),
    rocks: List.filled_by(dice.below(5), index => Rock {
      distance: length(edit dice, :rock_distance(index)),
      width: length(edit dice, :rock_width(index)),
      height: length(edit dice, :rock_height(index)),
    }),
  }
}

// The first design, with a random fence, and random ground at each of so many spots.
pub fn random_survey(edit dice: random.Rng, spot_count: Int) -> Design {
  var design = design_of(random_fence(edit dice), random_ground(edit dice))
  for spot in 1..spot_count {
    add_spot(edit design.spots, design.perimeter)
    design.spots[spot].ground = random_ground(edit dice)
  }

  design
}

pub fn random_abilities(edit dice: random.Rng) -> Abilities {
  var able = Abilities {
    jump_up: dice.below(130),
    jump_across: dice.below(200),
    climb: dice.below(120),
    reach: dice.below(70),
    dig: dice.below(10) * 10,
    tunnel: dice.below(16) * 10,
    squeeze: dice.below(70),
  }

  // One in three has a single ability that may be out of all proportion.
  if dice.below(3) == 0 {
    most = [500, max_limit][dice.below(2)]
    able.limit(Ability.all[dice.below(Ability.all.size)]) = anywhere(edit dice, (0, most))
  }

  able
}

// A poor jumper among rocks and banks that crowd the fence, which has sheet at its foot.
pub fn close_quarters(edit dice: random.Rng) -> (Fence, Ground, Abilities) {
  var built = random_fence(edit dice), land = random_ground(edit dice)
  foot = Band { mesh: :sheet, height: usually(edit dice, :band(0), 10, 90) }
  built.lower_bands = [foot] + built.lower_bands[..min(built.lower_bands.size, 2)]
  land.survey[0] = length(edit dice, :elevation(0))
  for index, edit rock in land.rocks { rock.distance = 10 + rock.distance % (40 + index * 60) }
  able = Abilities {
    ..random_abilities(edit dice),
    jump_up: dice.below(40),
    jump_across: dice.below(20),
    squeeze: dice.below(40),
  }

  (built, land, able)
}

// It may be a garden plot or fill the plan, and may cross itself or repeat a corner.
pub fn random_perimeter(edit dice: random.Rng) -> Perimeter {
  extent = [1, 100, max_coordinate][dice.below(3)]
  Perimeter {
    corners: List.filled_by(
      anywhere(edit dice, (min_corners, max_corners)),
      _ => Corner(
        east: anywhere(edit dice, (-extent, extent)),
        north: anywhere(edit dice, (-extent, extent)),
      ),
    ),
  }
}

// Tapes most sides, at any figure, or at one that's close to the level length on either hand.
pub fn randomly_taped(edit dice: random.Rng, take perimeter: Perimeter) -> Perimeter {
  for index, side in perimeter.sides() {
    perimeter.corners[index].taped = match dice.below(3) {
      0 => none
      1 => Meters.units(anywhere(edit dice, (0, max_taped.units)))
      else => Meters.units(max(side.level_length() + dice.below(12) - 2, 0))
    }
  }

  perimeter
}

fn random_price(edit dice: random.Rng) -> Price {
  Money.units(anywhere(edit dice, (0, max_price.units)))
}

pub fn random_supplies(edit dice: random.Rng) -> Supplies {
  Supplies {
    rolls: List.filled_by(Mesh.all.size, _ => Roll {
      meters: anywhere(edit dice, (1, max_roll_meters)),
      width: anywhere(edit dice, (min_roll_width, max_roll_width)),
      price: random_price(edit dice),
    }),
    overlap: length(edit dice, :overlap),
    corner_post: random_price(edit dice),
    line_post: random_price(edit dice),
    bracket: random_price(edit dice),
  }
}

// The dimensions of the fence and the ground that this design has.
fn dimensions_of(design: Design) -> List<Dimension> {
  var all: List<Dimension> = [
    :height, :overhang, :hood_rise, :skirt_depth, :skirt_width, :post_spacing,
  ]
  for index in 0..design.fence.lower_bands.size { all.push(:band(index)) }
  for index in 0..design.spots[0].ground.survey.size { all.push(:elevation(index)) }
  for index in 0..design.spots[0].ground.rocks.size {
    all += [:rock_distance(index), :rock_width(index), :rock_height(index)]
  }

  all
}

test "the random designs go to both ends of every range that the page allows" {
  var dice = random.new(5), seen = Map<Dimension, Set<Int>>()
  for _ in 0..2000 {
    (fence, ground) = (random_fence(edit dice), random_ground(edit dice))
    design = design_of(fence, ground)
    for dimension in dimensions_of(design) {
      seen.get_or_insert(dimension, Set()).add(dimension.read_from(design, 0))
    }
  }

  // That's six of the fence's own, three bands, five points of ground and four rocks.
  expect seen.size == 6 + 3 + 5 + 4 * 3
  for dimension, lengths in seen {
    (least, most) = range_of(dimension)
    expect (dimension, lengths.has(least), lengths.has(most)) == (dimension, true, true)
    expect lengths.size > (most - least) / 2
  }
}

test "the random animals go to both ends of every ability" {
  var dice = random.new(6)
  herd = List.filled_by(2000, _ => random_abilities(edit dice))
  for ability in Ability.all {
    limits = herd.map(able => Int(able.limit(ability)))
    expect (limits.min(), limits.max()) == (some(0), some(max_limit))
  }
}
