// The verdict's claims are only as good as the moves that they allow. These state, without those
// moves, some fences that nobody would trust, and prove that none of them is passed as sound.
import ./animals { Abilities }
import ./fence { Fence, Level }
import ./ground { Distance }
import ./lengths { diagonal }
import ./moves { Move, Place, Way, can_make, is_route, leads_to }
import ./search { has_no_route }
import ./section { Section }

pub proof fn a_low_fence_is_jumped(section: Section, abilities: Abilities) {
  require not section.fence.hood.is_fitted and section.fence.height <= abilities.jump_up
  claim not has_no_route(section, abilities, :over)

  moves: List<Move> = [Move { kind: :jump, from: :ground(0), to: :inside(:over) }]
  prove is_route(section, abilities, moves, :over)
}

pub proof fn a_fence_with_no_skirt_is_dug_under(section: Section, abilities: Abilities) {
  require not section.fence.skirt.is_fitted and abilities.dig > 0
  claim not has_no_route(section, abilities, :under)

  moves: List<Move> = [Move { kind: :dig, from: :ground(0), to: :inside(:under) }]
  prove is_route(section, abilities, moves, :under)
}

pub proof fn coarse_mesh_at_the_foot_is_walked_through(section: Section, abilities: Abilities) {
  require any panel in section.panels {
    panel.bottom == 0 and panel.mesh != :sheet and panel.mesh.opening >= abilities.squeeze
  }

  claim not has_no_route(section, abilities, :through)

  moves: List<Move> = [Move { kind: :squeeze, from: :ground(0), to: :inside(:through) }]
  prove is_route(section, abilities, moves, :through)
}

// Whether a leap from this distance and height gets to the hood's edge, or to a bare fence's top.
spec fn is_a_leap_away(fence: Fence, abilities: Abilities, distance: Int, height: Int) -> Bool {
  hood = fence.hood
  if hood.is_fitted {
    (distance - hood.overhang).abs() <= abilities.jump_across
      and fence.height + hood.rise <= height + abilities.jump_up
  } else {
    distance <= abilities.jump_across and fence.height <= height + abilities.jump_up
  }
}

pub proof fn even_a_hood_is_jumped_from_a_bank(
  section: Section,
  abilities: Abilities,
  at: Distance,
) {
  require is_a_leap_away(section.fence, abilities, at, section.ground.elevation(at))
  claim not has_no_route(section, abilities, :over)

  moves: List<Move> = [Move { kind: :jump, from: :ground(at), to: :inside(:over) }]
  prove is_route(section, abilities, moves, :over)
}

// A rock is no harder to get up than mesh of the same height.
pub proof fn a_rock_that_can_be_scaled_is_a_step(
  section: Section,
  abilities: Abilities,
  index: Size,
  at: Distance,
) {
  require index < section.ground.rocks.size

  spec rock = section.ground.rocks[index]

  require rock.height <= abilities.jump_up + abilities.climb
  require rock.distance <= at <= rock.distance + rock.width
  require is_a_leap_away(section.fence, abilities, at, section.ground.elevation(at) + rock.height)

  claim not has_no_route(section, abilities, :over)

  foot = section.ground.summit(rock.distance, rock.distance + rock.width)
  hold = Place.hold(:rock(index), min(abilities.jump_up, rock.height))
  moves: List<Move> = [
    Move { kind: :jump, from: :ground(foot), to: hold },
    Move { kind: :climb, from: hold, to: :rock(index) },
    Move { kind: :jump, from: :rock(index), to: :inside(:over) },
  ]

  prove is_route(section, abilities, moves, :over)
}

pub proof fn a_lip_within_reach_of_a_rock_is_reached(
  section: Section,
  abilities: Abilities,
  index: Size,
  at: Distance,
  level: Level,
) {
  require index < section.ground.rocks.size

  spec rock = section.ground.rocks[index]
  spec (fence, hood) = (section.fence, section.fence.hood)
  spec out = at - (if hood.is_fitted { hood.overhang } else { 0 })
  spec up = fence.height
    + (if hood.is_fitted { hood.rise } else { 0 })
    - (section.ground.top_of(rock).height - rock.height + level)

  require level <= rock.height and level <= abilities.jump_up + abilities.climb
  require rock.distance <= at <= rock.distance + rock.width
  require out * out + up * up <= abilities.reach * abilities.reach

  claim not has_no_route(section, abilities, :over)

  foot = section.ground.summit(rock.distance, rock.distance + rock.width)
  hold = Place.hold(:rock(index), min(abilities.jump_up, level))
  edge = fence.lip_distance()
  gap = max(max(rock.distance - edge, edge - rock.distance - rock.width), 0)
  prove gap * gap <= out * out
  moves: List<Move> = [
    Move { kind: :jump, from: :ground(foot), to: hold },
    Move { kind: :climb, from: hold, to: :climbed(:rock(index), level) },
    Move { kind: :reach, from: :climbed(:rock(index), level), to: :inside(:over) },
  ]

  prove moves[2].effort(section) == :reach(diagonal(gap, up))
  prove can_make(section, abilities, moves[2])
  prove is_route(section, abilities, moves, :over)
}

// Whether there's a post or mesh to hold, all the way from one level to another.
spec fn is_a_ladder(fence: Fence, from: Level, to: Level) -> Bool {
  from < to <= fence.height
    and (fence.post_side == :outside
      or every level in from..to { fence.chosen_mesh(level) != :sheet })
}

// Sheet is no help below the level that an animal jumps to, and nor is a hood within its reach.
pub proof fn a_ladder_to_the_top_is_climbed(section: Section, abilities: Abilities, start: Level) {
  spec fence = section.fence
  spec hood = fence.hood

  require start <= abilities.jump_up and is_a_ladder(fence, start, fence.height)
  require fence.height - start <= abilities.climb
  require not hood.is_fitted
    or hood.overhang * hood.overhang + hood.rise * hood.rise <= abilities.reach * abilities.reach

  claim not has_no_route(section, abilities, :over)

  section.finds_all_the_sheet(abilities.reach, start, fence.height)
  moves: List<Move> = [
    Move { kind: :jump, from: :ground(0), to: :hold(:fence, start) },
    Move { kind: :climb, from: :hold(:fence, start), to: :climbed(:fence, fence.height) },
    Move { kind: :reach, from: :climbed(:fence, fence.height), to: :inside(:over) },
  ]

  prove moves[2].effort(section)
    == :reach(diagonal(fence.lip_distance(), fence.lip_height() - fence.height))
  prove can_make(section, abilities, moves[2])
  prove is_route(section, abilities, moves, :over)
}

pub proof fn coarse_mesh_higher_up_is_climbed_to(
  section: Section,
  abilities: Abilities,
  level: Level,
) {
  spec mesh = section.fence.chosen_mesh(level)

  require level < section.fence.height and mesh != :sheet and mesh.opening >= abilities.squeeze
  require level <= abilities.climb and is_a_ladder(section.fence, 0, level)

  claim not has_no_route(section, abilities, :through)

  moves: List<Move> = [
    Move { kind: :climb, from: :ground(0), to: :climbed(:fence, level) },
    Move { kind: :squeeze, from: :climbed(:fence, level), to: :inside(:through) },
  ]

  prove is_route(section, abilities, moves, :through)
}

// Whether an animal at this distance and height could touch something at that distance and height.
spec fn is_within_reach(abilities: Abilities, from: (Int, Int), to: (Int, Int)) -> Bool {
  (out, up) = (from.0 - to.0, to.1 - from.1)
  out * out + up * up <= abilities.reach * abilities.reach
}

pub proof fn a_lip_within_reach_of_a_bank_is_reached(
  section: Section,
  abilities: Abilities,
  at: Distance,
) {
  spec (fence, hood) = (section.fence, section.fence.hood)
  spec out = if hood.is_fitted { hood.overhang } else { 0 }
  spec up = fence.height + (if hood.is_fitted { hood.rise } else { 0 })

  require is_within_reach(abilities, (at, section.ground.elevation(at)), (out, up))

  claim not has_no_route(section, abilities, :over)

  moves: List<Move> = [Move { kind: :reach, from: :ground(at), to: :inside(:over) }]
  prove moves[0].effort(section)
    == :reach(diagonal((at - out).abs(), up - section.ground.elevation(at)))
  prove is_route(section, abilities, moves, :over)
}

// Whether an animal that has hold of the fence at this level would plainly get in by this way.
spec fn is_a_way_in(fence: Fence, abilities: Abilities, level: Level, way: Way) -> Bool {
  mesh = fence.chosen_mesh(level)
  match way {
    :over => not fence.hood.is_fitted
      and is_a_ladder(fence, level, fence.height)
      and fence.height - level <= abilities.climb
    :through => level < fence.height and mesh != :sheet and mesh.opening >= abilities.squeeze
    :under => false
  }
}

// Sheet is no help below mesh that can be touched from a bank, whether that's up or down.
pub proof fn mesh_within_reach_of_a_bank_is_held(
  section: Section,
  abilities: Abilities,
  at: Distance,
  level: Level,
  way: Way,
) {
  require is_within_reach(abilities, (at, section.ground.elevation(at)), (0, level))
  require is_a_way_in(section.fence, abilities, level, way)
  claim not has_no_route(section, abilities, way)

  moves: List<Move> = [Move { kind: :reach, from: :ground(at), to: :hold(:fence, level) }]
  goes_on_from_the_hold(section, abilities, moves, level, way)
}

// Nor is it below mesh that can be touched from a rock, as far up that as a jump and a climb go.
pub proof fn mesh_within_reach_of_a_rock_is_held(
  section: Section,
  abilities: Abilities,
  index: Size,
  scaled: Level,
  level: Level,
  way: Way,
) {
  require index < section.ground.rocks.size

  spec rock = section.ground.rocks[index]
  spec height = section.ground.top_of(rock).height - rock.height + scaled

  require scaled <= rock.height and scaled <= abilities.jump_up + abilities.climb
  require is_within_reach(abilities, (rock.distance, height), (0, level))
  require is_a_way_in(section.fence, abilities, level, way)

  claim not has_no_route(section, abilities, way)

  foot = section.ground.summit(rock.distance, rock.distance + rock.width)
  hold = Place.hold(:rock(index), min(abilities.jump_up, scaled))
  moves: List<Move> = [
    Move { kind: :jump, from: :ground(foot), to: hold },
    Move { kind: :climb, from: hold, to: :climbed(:rock(index), scaled) },
    Move { kind: :reach, from: :climbed(:rock(index), scaled), to: :hold(:fence, level) },
  ]

  prove moves[2].effort(section) == :reach(diagonal(rock.distance, level - height))
  prove can_make(section, abilities, moves[2])
  goes_on_from_the_hold(section, abilities, moves, level, way)
}

proof fn goes_on_from_the_hold(
  section: Section,
  abilities: Abilities,
  so_far: [Move],
  level: Level,
  way: Way,
) {
  require leads_to(section, abilities, so_far, :hold(:fence, level))
  require so_far.size <= 3 and so_far[0].from is :ground(_)
  require is_a_way_in(section.fence, abilities, level, way)
  claim not has_no_route(section, abilities, way)

  (hold, top) = (Place.hold(:fence, level), Place.climbed(:fence, section.fence.height))
  if way == :through {
    squeeze = Move { kind: :squeeze, from: hold, to: :inside(:through) }
    prove is_route(section, abilities, so_far + [squeeze], :through)
  } else {
    section.finds_all_the_sheet(abilities.reach, level, section.fence.height)
    climb = Move { kind: :climb, from: hold, to: top }
    reach = Move { kind: :reach, from: top, to: :inside(:over) }
    prove can_make(section, abilities, climb) and can_make(section, abilities, reach)
    prove is_route(section, abilities, so_far + [climb, reach], :over)
  }
}

pub proof fn a_small_skirt_is_tunneled_under(section: Section, abilities: Abilities) {
  spec skirt = section.fence.skirt

  require skirt.is_fitted and skirt.depth <= abilities.dig and skirt.width <= abilities.tunnel

  claim not has_no_route(section, abilities, :under)

  moves: List<Move> = [
    Move { kind: :dig, from: :ground(section.skirt_edge), to: :skirt_edge },
    Move { kind: :tunnel, from: :skirt_edge, to: :inside(:under) },
  ]

  prove is_route(section, abilities, moves, :under)
}

pub proof fn a_coarse_skirt_is_dug_through(section: Section, abilities: Abilities) {
  spec skirt = section.fence.skirt

  require skirt.is_fitted and skirt.mesh != :sheet and skirt.mesh.opening >= abilities.squeeze
  require abilities.dig > 0

  claim not has_no_route(section, abilities, :under)

  moves: List<Move> = [
    Move { kind: :dig, from: :ground(0), to: :against_skirt },
    Move { kind: :squeeze, from: :against_skirt, to: :inside(:under) },
  ]

  prove is_route(section, abilities, moves, :under)
}
