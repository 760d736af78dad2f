// Plain values for the tests to vary.
import ./animals { Abilities }
import ./fence { Fence, Hood, Skirt }
import ./ground { Ground }
import ./perimeter { Corner, Perimeter }

pub const hood = Hood { is_fitted: true, overhang: 40, rise: 30 }
pub const skirt = Skirt { is_fitted: true, mesh: :fine, depth: 20, width: 50 }

// Two meters of fine mesh, with no hood and no skirt.
pub const bare_fence = Fence {
  height: 200,
  lower_bands: [],
  top_mesh: :fine,
  hood: Hood { ..hood, is_fitted: false },
  skirt: Skirt { ..skirt, is_fitted: false },
  post_side: :inside,
  post_spacing: 300,
}

pub const level_ground = Ground { survey: [0, 0, 0, 0, 0], rocks: [] }

// An animal that can do nothing, so that a test can give it just the abilities that it's about.
pub const helpless = Abilities {
  jump_up: 0,
  jump_across: 0,
  climb: 0,
  reach: 0,
  dig: 0,
  tunnel: 0,
  squeeze: 999,
}

pub fn outline(points: [(Int, Int)]) -> Perimeter {
  Perimeter { corners: points.map(((east, north)) => Corner { east, north }) }
}
