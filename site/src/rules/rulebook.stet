// The README's table of moves, written a second time from the figures that the planner entered.
// The verdict's claims call `can_make` just as the search does, so a slip in it would change both.
// This uses none of that code, and proves that the two agree on every move. Keep them apart.
import ./animals { Abilities }
import ./fence { Fence, Level }
import ./ground { Ground }
import ./lengths { diagonal }
import ./moves { Move, Place, can_make }
import ./section { Section, skirt_edge_of }

pub proof fn moves_are_by_the_book(section: Section, able: Abilities, move: Move) {
  claim can_make(section, able, move) == is_possible(section.fence, section.ground, able, move)

  if move.kind == :reach { reaches_are_by_the_book(section, able, move.from, move.to) }
}

proof fn reaches_are_by_the_book(section: Section, able: Abilities, from: Place, to: Place) {
  claim can_make(section, able, Move { kind: :reach, from, to })
    == can_reach(section.fence, section.ground, able, from, to)

  effort = Move { kind: :reach, from, to }.effort(section)
  if stretch(section.fence, section.ground, from, to) is some((out, up)) {
    prove effort == :reach(diagonal(out, up))
  }
}

spec fn is_possible(fence: Fence, ground: Ground, able: Abilities, move: Move) -> Bool {
  (from, to, skirt) = (move.from, move.to, fence.skirt)
  match move.kind {
    :jump => can_jump(fence, ground, able, from, to)
    :climb => can_climb(fence, ground, able, from, to)
    :reach => can_reach(fence, ground, able, from, to)
    :dig => can_dig(fence, ground, able, from, to)
    :tunnel => from == :skirt_edge and to == :inside(:under) and skirt.width <= able.tunnel
    :squeeze => can_squeeze(fence, able, from, to)
  }
}

// A level stretch, as seen from the side.
spec data Perch { near: Int, far: Int, height: Int }

spec fn lip(fence: Fence) -> Perch {
  hood = fence.hood
  if not hood.is_fitted { return Perch { near: 0, far: 0, height: fence.height } }
  Perch { near: hood.overhang, far: hood.overhang, height: fence.height + hood.rise }
}

// The stretch that's this far up a rock, from the highest ground under it.
spec fn on_rock(ground: Ground, index: Size, level: Int) -> Perch? {
  rock = try ground.rocks.get(index)
  if level > rock.height { return none }
  foot = ground.top_of(rock).height - rock.height
  Perch { near: rock.distance, far: rock.distance + rock.width, height: foot + level }
}

spec fn perch(fence: Fence, ground: Ground, place: Place) -> Perch? {
  match place {
    :ground(at) => Perch { near: at, far: at, height: ground.elevation(at) }
    :rock(index) if index < ground.rocks.size => on_rock(ground, index, ground.rocks[index].height)
    :hold(:fence, level) if can_hold(fence, level) => Perch { near: 0, far: 0, height: level }
    :hold(:rock(index), level) => on_rock(ground, index, level)
    :inside(:over) => lip(fence)
    else => none
  }
}

spec fn can_jump(fence: Fence, ground: Ground, able: Abilities, from: Place, to: Place) -> Bool {
  from is :ground(_) | :rock(_)
    and to is not :ground(_)
    and perch(fence, ground, from) is some(start)
    and perch(fence, ground, to) is some(end)
    and end.height <= start.height + able.jump_up
    and start.near - able.jump_across <= end.far
    and end.near <= start.far + able.jump_across
}

// Whether the mesh just below this level, or just above it, has openings of at least this size.
spec fn has_opening(fence: Fence, level: Level, size: Int) -> Bool {
  (0 < level <= fence.height and fence.chosen_mesh(level - 1).opening >= size)
    or (level < fence.height and fence.chosen_mesh(level).opening >= size)
}

spec fn can_hold(fence: Fence, level: Level) -> Bool {
  level == 0
    or (fence.post_side == :outside and level <= fence.height)
    or has_opening(fence, level, 1)
}

// The level at which an animal is touching the fence.
spec fn level_at(fence: Fence, place: Place) -> Level? {
  match place {
    :ground(0) => 0
    :hold(:fence, level) | :climbed(:fence, level) if can_hold(fence, level) => level
    else => none
  }
}

spec fn can_climb(fence: Fence, ground: Ground, able: Abilities, from: Place, to: Place) -> Bool {
  match (from, to) {
    (:ground(at), :rock(_)) => perch(fence, ground, to) is some(top)
      and top.near <= at <= top.far
      and top.height <= ground.elevation(at) + able.climb
    (:ground(at), :climbed(:rock(index), level)) => on_rock(ground, index, level) is some(end)
      and end.near <= at <= end.far
      and end.height <= ground.elevation(at) + able.climb
    (:hold(:rock(index), start), :rock(same)) => index == same
      and ground.rocks.get(index) is some(rock)
      and start <= rock.height <= start + able.climb
    (:hold(:rock(index), start), :climbed(:rock(same), end)) => index == same
      and ground.rocks.get(index) is some(rock)
      and max(start, end) <= rock.height
      and end <= start + able.climb
    (:ground(_) | :hold(_, _), :climbed(:fence, end)) => level_at(fence, from) is some(start)
      and can_hold(fence, end)
      and end <= start + able.climb
      and (fence.post_side == :outside or not fence.has_sheet_over(able.reach, start, end))
    else => false
  }
}

// How far out and up a reach goes, between the nearest points, if it's one that the table has.
spec fn stretch(fence: Fence, ground: Ground, from: Place, to: Place) -> (Int, Int)? {
  start = try match (from, to) {
    (_, :ground(_)) => none
    (:ground(_) | :rock(_), _) => perch(fence, ground, from)
    (:hold(face, level) | :climbed(face, level), :inside(:over)) =>
      perch(fence, ground, :hold(face, level))
    (:hold(:rock(index), level) | :climbed(:rock(index), level), :hold(:fence, _)) =>
      on_rock(ground, index, level)
    else => none
  }

  end = try perch(fence, ground, to)
  (max(max(start.near - end.far, end.near - start.far), 0), end.height - start.height)
}

spec fn can_reach(fence: Fence, ground: Ground, able: Abilities, from: Place, to: Place) -> Bool {
  stretch(fence, ground, from, to) is some((out, up))
    and out * out + up * up <= able.reach * able.reach
}

spec fn can_dig(fence: Fence, ground: Ground, able: Abilities, from: Place, to: Place) -> Bool {
  skirt = fence.skirt
  if not skirt.is_fitted {
    return from == :ground(0) and to == :inside(:under) and able.dig > 0
  }

  match to {
    :against_skirt => from == :ground(0) and able.dig > 0
    :skirt_edge => from == :ground(skirt_edge_of(fence, ground)) and skirt.depth <= able.dig
    :inside(:under) => from == :ground(0) and skirt.width == 0 and skirt.depth <= able.dig
    else => false
  }
}

// Nothing gets through solid sheet, even an animal whose smallest gap is entered as 0.
spec fn can_squeeze(fence: Fence, able: Abilities, from: Place, to: Place) -> Bool {
  gap = max(able.squeeze, 1)
  match to {
    :inside(:through) => level_at(fence, from) is some(level) and has_opening(fence, level, gap)
    :inside(:under) => from == :against_skirt and fence.skirt.mesh.opening >= gap
    else => false
  }
}
