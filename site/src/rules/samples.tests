// Plain values for the tests to vary.
import ./animals { Abilities, Animal, Animals, Limit }
import ./design { Design, first_design }
import ./examples { usual_animals }
import ./fence { Band, Fence, Height, Hood, Skirt }
import ./ground { Ground, Rock, RockDistance }
import ./perimeter { Corner, Perimeter, Taped }
import ./spots { add_spot, only_spot }

pub const hood = Hood { is_fitted: true, overhang: 40, rise: 30 }
pub const skirt = Skirt { is_fitted: true, mesh: :fine, depth: 20, width: 50 }

// Two meters of fine mesh, with no hood and no skirt.
pub const bare_fence = Fence {
  height: 200,
  lower_bands: [],
  top_mesh: :fine,
  hood: Hood { ..hood, is_fitted: false },
  skirt: Skirt { ..skirt, is_fitted: false },
  post_side: :inside,
  post_spacing: 300,
}

pub const level_ground = Ground { survey: [0, 0, 0, 0, 0], rocks: [] }

// An animal that can do nothing, so that a test can give it just the abilities that it's about.
pub const helpless = Abilities {
  jump_up: 0,
  jump_across: 0,
  climb: 0,
  reach: 0,
  dig: 0,
  tunnel: 0,
  squeeze: 999,
}

pub fn outline(points: [(Int, Int)]) -> Perimeter {
  Perimeter { corners: points.map(((east, north)) => Corner(east, north)) }
}

// Gives the sides these taped figures, from A–B on.
pub fn with_tapes(take perimeter: Perimeter, figures: [Taped?]) -> Perimeter {
  for index, figure in figures { perimeter.corners[index].taped = figure }
  perimeter
}

// The first design, with this fence, and this ground at its one spot.
pub fn design_of(fence: Fence, ground: Ground) -> Design {
  Design { ..first_design, fence, spots: only_spot(ground, first_design.perimeter) }
}

// Adds a level spot with one rock, whose figures are its distance, width and height.
pub fn with_rocky_spot(take design: Design, rock: (Int, Int, Int)) -> Design {
  add_spot(edit design.spots, design.perimeter)
  (distance, width, height) = rock
  design.spots[design.spots.size - 1].ground.rocks = [Rock { distance, width, height }]
  design
}

// The dune, a rock that's worse for cats, and level ground.
pub fn three_spots(rock_height: Int = 90) -> Design {
  var design = with_rocky_spot(first_design, (100, 50, rock_height))
  add_spot(edit design.spots, design.perimeter)
  design
}

// No animal with the starting abilities can get under this.
pub const wide_skirt = Skirt { ..skirt, depth: 30, width: 70 }

// Rats of both ages are like the usual young ones, but can hardly jump.
fn poor_jumpers(reach: Limit) -> Animals {
  rat = Abilities { ..usual_animals.rat.young, jump_up: 5, jump_across: 5, reach }
  Animals { ..usual_animals, rat: Animal { adult: rat, young: rat } }
}

// The rock is too tall for a rabbit to get on top of.
pub fn tall_rock_by_mesh(height: Height, distance: RockDistance) -> Design {
  design_of(
    Fence { ..bare_fence, height, skirt: wide_skirt },
    Ground { ..level_ground, rocks: [Rock { distance, width: 50, height: 150 }] },
  )
}

// The rock's top is level with the top of the sheet.
pub fn rock_by_sheet(distance: RockDistance) -> Design {
  fence = Fence {
    ..bare_fence,
    height: 190,
    lower_bands: [Band { mesh: :sheet, height: 100 }],
    top_mesh: :aviary,
    hood: Hood { is_fitted: true, overhang: 45, rise: 20 },
    skirt: wide_skirt,
  }

  ground = Ground { ..level_ground, rocks: [Rock { distance, width: 50, height: 100 }] }
  Design { ..design_of(fence, ground), animals: poor_jumpers(18) }
}

pub fn bank_by_sheet(height: Height) -> Design {
  fence = Fence { ..bare_fence, height, top_mesh: :sheet, skirt: wide_skirt }
  ground = Ground { survey: [200, 200, 200, 200, 200], rocks: [] }
  Design { ..design_of(fence, ground), animals: poor_jumpers(50) }
}
