// The changes that can be suggested, and what each does to a design.
import ./design { Design }
import ./fence { Fence, Height, Hood, Mesh, Overhang, Skirt }
import ./ground { Ground }
import ./indexes { indexes }
import ./spots { Spot }
import ./verdict { Attempt }

pub type Fix =
  | raise(Height)
  | hood(Overhang)
  | raise_with_hood(Height, Overhang)
  | finer_mesh(Mesh)
  | skirt(Skirt)
  | posts_inside
  | clear_rock(Size)
  | level_ground

pub fn Fix.applied_to(self, take design: Design, shown: Size) -> Design {
  require shown < design.spots.size
  claim terminates
  claim never panics

  // No way is closed by weakening an animal, and the fence line and the prices are left alone.
  claim result == Design { ..old design, fence: result.fence, spots: result.spots }
  claim @makes_fence(old design.fence, result.fence)

  // Of all the spots, only the shown one's ground may change.
  claim result.spots.size == old design.spots.size
  claim every spot, before in old design.spots {
    after = result.spots[spot]
    after == Spot { ..before, ground: after.ground }
      and if spot == shown { @makes_ground(before.ground, after.ground) } else { after == before }
  }

  match self {
    :raise(height) => design.fence.height = height
    :hood(overhang) => design.fence.hood = Hood { ..design.fence.hood, is_fitted: true, overhang }
    :raise_with_hood(height, overhang) => {
      design.fence.height = height
      design.fence.hood = Hood { ..design.fence.hood, is_fitted: true, overhang }
    }
    :finer_mesh(mesh) => design.fence.refine_mesh(mesh)
    :skirt(skirt) => design.fence.skirt = skirt
    :posts_inside => design.fence.post_side = :inside
    :clear_rock(index) => design.spots[shown].ground.remove_rock(index)
    :level_ground => design.spots[shown].ground.survey.fill(0)
  }

  design
}

// A change alters just what it names.
spec fn Fix.makes_fence(self, before: Fence, after: Fence) -> Bool {
  rise = before.hood.rise
  match self {
    :raise(height) => after == Fence { ..before, height }
    :hood(overhang) => after == Fence { ..before, hood: Hood { is_fitted: true, overhang, rise } }
    :raise_with_hood(height, overhang) => after
      == Fence { ..before, height, hood: Hood { is_fitted: true, overhang, rise } }
    :finer_mesh(mesh) => after.is_refined_from(before, mesh)
    :skirt(skirt) => after == Fence { ..before, skirt }
    :posts_inside => after == Fence { ..before, post_side: :inside }
    :clear_rock(_) | :level_ground => after == before
  }
}

spec fn Fix.makes_ground(self, before: Ground, after: Ground) -> Bool {
  match self {
    :clear_rock(index) if index < before.rocks.size =>
      after.survey == before.survey and after.rocks == before.rocks.without(index)
    :level_ground => after.rocks == before.rocks and after.survey.all(elevation => elevation == 0)
    else => after == before
  }
}

// The fence is shared by every spot, but each has its own ground.
pub fn Fix.alters(self, spot: Size, shown: Size) -> Bool {
  spot == shown or self is not :clear_rock(_) | :level_ground
}

pub fn Fix.spots_altered(self, design: Design, shown: Size) -> List<Size> {
  claim every spot: Size {
    result.has(spot) == (spot < design.spots.size and @alters(spot, shown))
  }

  indexes(design.spots.size).filter(spot => @alters(spot, shown))
}

pub spec fn closes_at(fix: Fix, design: Design, shown: Size, attempt: Attempt, spot: Size) -> Bool {
  fix.applied_to(design, shown).is_closed(spot, attempt)
}
