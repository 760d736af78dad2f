// Plain values for the tests to vary.
import ./fence { Fence, Hood, Skirt }

pub const hood = Hood { is_fitted: true, overhang: 40, rise: 30 }
pub const skirt = Skirt { is_fitted: true, mesh: :fine, depth: 20, width: 50 }

// Two meters of fine mesh, with no hood and no skirt.
pub const bare_fence = Fence {
  height: 200,
  lower_bands: [],
  top_mesh: :fine,
  hood: Hood { ..hood, is_fitted: false },
  skirt: Skirt { ..skirt, is_fitted: false },
  post_side: :inside,
  post_spacing: 300,
}
