// What a new design starts with. The figures are plausible, but they aren't from any field study.
import ./animals { Abilities, Animal, Animals }
import ./fence { Band, Fence, Hood, Skirt }
import ./ground { Ground, Rock }
import ./perimeter { Corner, Perimeter }
import ./supplies { Roll, Supplies }

const rat = Animal {
  adult: Abilities {
    jump_up: 90,
    jump_across: 120,
    climb: 900,
    reach: 30,
    dig: 45,
    tunnel: 30,
    squeeze: 20,
  },
  young: Abilities {
    jump_up: 50,
    jump_across: 70,
    climb: 600,
    reach: 18,
    dig: 20,
    tunnel: 15,
    squeeze: 12,
  },
}

const cat = Animal {
  adult: Abilities {
    jump_up: 180,
    jump_across: 220,
    climb: 500,
    reach: 45,
    dig: 10,
    tunnel: 10,
    squeeze: 70,
  },
  young: Abilities {
    jump_up: 110,
    jump_across: 130,
    climb: 400,
    reach: 30,
    dig: 5,
    tunnel: 0,
    squeeze: 50,
  },
}

const rabbit = Animal {
  adult: Abilities {
    jump_up: 85,
    jump_across: 150,
    climb: 40,
    reach: 15,
    dig: 70,
    tunnel: 55,
    squeeze: 55,
  },
  young: Abilities {
    jump_up: 45,
    jump_across: 80,
    climb: 25,
    reach: 10,
    dig: 30,
    tunnel: 20,
    squeeze: 35,
  },
}

pub const usual_animals = Animals { rat, cat, rabbit }

pub const dune = Ground {
  survey: [0, 5, 25, 65, 85],
  rocks: [Rock { distance: 170, width: 60, height: 55 }],
}

// On the dune, each species finds a different way past this one.
const first_draft = Fence {
  height: 190,
  lower_bands: [Band { mesh: :fine, height: 80 }],
  top_mesh: :aviary,
  hood: Hood { is_fitted: true, overhang: 45, rise: 20 },
  skirt: Skirt { is_fitted: true, mesh: :fine, depth: 30, width: 50 },
  post_side: :inside,
  post_spacing: 300,
}

const farm_netting = Fence {
  height: 110,
  lower_bands: [],
  top_mesh: :netting,
  hood: Hood { ..first_draft.hood, is_fitted: false },
  skirt: Skirt { is_fitted: true, mesh: :netting, depth: 15, width: 15 },
  post_side: :outside,
  post_spacing: 400,
}

const full_exclusion = Fence {
  ..first_draft,
  height: 230,
  lower_bands: [],
  top_mesh: :fine,
  skirt: Skirt { ..first_draft.skirt, width: 70 },
}

pub table Preset | label: Str {
  first_draft    | "First draft"
  farm_netting   | "Farm netting"
  full_exclusion | "Full exclusion"
}

pub fn Preset.fence(self) -> Fence {
  match self {
    :first_draft => first_draft
    :farm_netting => farm_netting
    :full_exclusion => full_exclusion
  }
}

pub const headland = Perimeter {
  corners: [
    Corner(east: 0, north: 30),
    Corner(east: 30, north: 70),
    Corner(east: 95, north: 80),
    Corner(east: 140, north: 50),
    Corner(east: 120, north: 0),
    Corner(east: 40, north: 0),
  ],
}

pub const usual_supplies = Supplies {
  rolls: [
    Roll { meters: 25, width: 90, price: 420 },
    Roll { meters: 30, width: 120, price: 540 },
    Roll { meters: 30, width: 120, price: 260 },
    Roll { meters: 30, width: 120, price: 190 },
    Roll { meters: 50, width: 120, price: 150 },
    Roll { meters: 25, width: 180, price: 130 },
  ],
  overlap: 10,
  corner_post: 85,
  line_post: 32,
  bracket: 9.50,
}
