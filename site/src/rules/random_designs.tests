// Random values of realistic sizes, so that animals are kept out about as often as they get in.
import random
import ./animals { Abilities }
import ./fence { Band, Fence, Hood, Mesh, Skirt }
import ./ground { Ground, Rock }

pub fn random_fence(edit dice: random.Rng) -> Fence {
  meshes = Mesh.all[..] + [Mesh.sheet, Mesh.sheet]
  Fence {
    height: 50 + dice.below(251),
    lower_bands: List.filled_by(dice.below(4), _ => Band {
      mesh: meshes[dice.below(8)],
      height: 10 + dice.below(80),
    }),
    top_mesh: meshes[dice.below(8)],
    hood: Hood {
      is_fitted: dice.below(2) == 0,
      overhang: 10 + dice.below(71),
      rise: 5 + dice.below(36),
    },
    skirt: Skirt {
      is_fitted: dice.below(5) > 0,
      mesh: meshes[dice.below(8)],
      depth: 5 + dice.below(76),
      width: dice.below(16) * 10,
    },
    post_side: if dice.below(5) == 0 { :outside } else { :inside },
    post_spacing: 300,
  }
}

pub fn random_ground(edit dice: random.Rng) -> Ground {
  Ground {
    survey: List.filled_by(5, step => dice.below(60 + step * 40) - 40),
    rocks: List.filled_by(dice.below(5), _ => Rock {
      distance: 10 + dice.below(300),
      width: 20 + dice.below(81),
      height: 10 + dice.below(141),
    }),
  }
}

pub fn random_abilities(edit dice: random.Rng) -> Abilities {
  Abilities {
    jump_up: dice.below(130),
    jump_across: dice.below(200),
    climb: dice.below(120),
    reach: dice.below(70),
    dig: dice.below(10) * 10,
    tunnel: dice.below(16) * 10,
    squeeze: dice.below(70),
  }
}
