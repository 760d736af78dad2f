// Every place that an animal can be, and every move between them. This is what "a route" means in
// the claims, and it allows any centimeter of the ground, the rocks and the fence.
import ./animals { Abilities, Effort }
import ./fence { Level }
import ./ground { Distance, Ledge }
import ./lengths { diagonal }
import ./section { Section }

// Any animal that digs at all can scrape just below the surface.
const scrape_depth = 1

pub table Way | label: Str {
  over        | "Over"
  through     | "Through"
  under       | "Under"
}

// What an animal can cling to.
pub type Face = fence | rock(Size)

// A climb begins at a `hold` and ends at `climbed`, where no other climb can begin. Otherwise an
// animal could get round its limit by making many short climbs.
pub type Place =
  | ground(Distance)
  | rock(Size)
  | hold(Face, Level)
  | climbed(Face, Level)
  | against_skirt
  | skirt_edge
  | inside(Way)

pub type Kind = jump | climb | reach | dig | tunnel | squeeze
pub data Move { kind: Kind, from: Place, to: Place }

// Returns what the move takes, or none if no animal could make it in this section.
pub fn Move.effort(self, section: Section) -> Effort? {
  match @kind {
    :jump => jump(section, @from, @to)
    :climb => climb(section, @from, @to)
    :reach => reach(section, @from, @to)
    :dig => dig(section, @from, @to)
    :tunnel => tunnel(section, @from, @to)
    :squeeze => squeeze(section, @from, @to)
  }
}

pub fn can_make(section: Section, abilities: Abilities, move: Move) -> Bool {
  claim never panics

  move.effort(section) is some(effort) and abilities.allows(effort)
}

// Each move begins where the last one ended, and is within the animal's limits.
pub spec fn leads_to(section: Section, abilities: Abilities, moves: [Move], goal: Place) -> Bool {
  moves.size > 0
    and moves[moves.size - 1].to == goal
    and (every i in 1..moves.size { moves[i - 1].to == moves[i].from })
    and every move in moves { can_make(section, abilities, move) }
}

// An animal can walk round the rocks, so a route may begin anywhere on the ground outside.
pub spec fn is_route(section: Section, abilities: Abilities, moves: [Move], way: Way) -> Bool {
  leads_to(section, abilities, moves, :inside(way)) and moves[0].from is :ground(_)
}

// Returns where a hold is, or none if there's nothing to hold at that level.
pub fn grip(section: Section, face: Face, level: Level) -> Ledge? {
  match face {
    :fence if section.has_grip(level) => Ledge { near: 0, far: 0, height: level }
    :fence => none
    :rock(index) => section.rock_side(index, level)
  }
}

pub fn takeoff(section: Section, place: Place) -> Ledge? {
  match place {
    :ground(at) => Ledge { near: at, far: at, height: section.ground.elevation(at) }
    :rock(index) => section.rock_tops.get(index)
    else => none
  }
}

pub fn landing(section: Section, place: Place) -> Ledge? {
  match place {
    :rock(index) => section.rock_tops.get(index)
    :hold(face, level) => grip(section, face, level)
    :inside(:over) => section.lip()
    else => none
  }
}

// Nothing blocks a jump, and its height and its length are judged apart. Both favor the animal.
fn jump(section: Section, from: Place, to: Place) -> Effort? {
  (start, end) = (try takeoff(section, from), try landing(section, to))
  :jump(up: max(end.height - start.height, 0), across: gap(start, end))
}

pub fn gap(one: Ledge, other: Ledge) -> Int {
  max(max(one.near - other.far, other.near - one.far), 0)
}

// Returns the level at which an animal is on the fence, which includes standing at its foot.
fn foothold(section: Section, place: Place) -> Level? {
  match place {
    :ground(0) => 0
    :hold(:fence, level) | :climbed(:fence, level) if section.has_grip(level) => level
    else => none
  }
}

fn climb(section: Section, from: Place, to: Place) -> Effort? {
  match (from, to) {
    (_, :rock(index)) => climb_rock(section, from, index, try section.rock_tops.get(index))
    (_, :climbed(:rock(index), level)) =>
      climb_rock(section, from, index, try section.rock_side(index, level))
    (:ground(_) | :hold(_, _), :climbed(:fence, end)) =>
      climb_fence(section, try foothold(section, from), end)
    else => none
  }
}

fn climb_rock(section: Section, from: Place, index: Size, end: Ledge) -> Effort? {
  start: Int = match from {
    :ground(at) if end.near <= at <= end.far => section.ground.elevation(at)
    :hold(:rock(held), level) if held == index => (try section.rock_side(index, level)).height
    else => return none
  }

  :climb(height: max(end.height - start, 0), smooth: 0)
}

fn climb_fence(section: Section, start: Level, end: Level) -> Effort? {
  if not section.has_grip(end) { return none }
  :climb(height: max(end - start, 0), smooth: section.widest_slick(start, end))
}

// Returns what an animal at this place stands on or clings to.
pub fn support(section: Section, place: Place) -> Ledge? {
  match place {
    :hold(face, level) | :climbed(face, level) => grip(section, face, level)
    else => takeoff(section, place)
  }
}

// One that stands can reach whatever a jump may end on, but one that clings has less choice.
pub fn may_reach(from: Place, to: Place) -> Bool {
  match from {
    :ground(_) | :rock(_) => true
    :hold(:rock(_), _) | :climbed(:rock(_), _) => to is :hold(:fence, _) | :inside(:over)
    else => to == :inside(:over)
  }
}

// A reach is the straight line between the nearest points, rounded up to a whole centimeter.
fn reach(section: Section, from: Place, to: Place) -> Effort? {
  if not may_reach(from, to) { return none }
  (start, end) = (try support(section, from), try landing(section, to))
  :reach(diagonal(gap(start, end), end.height - start.height))
}

fn dig(section: Section, from: Place, to: Place) -> Effort? {
  :ground(at) = from else return none
  skirt = section.fence.skirt
  match to {
    :inside(:under) if not skirt.is_fitted and at == 0 => :dig(scrape_depth)
    :inside(:under) if skirt.width == 0 and at == 0 => :dig(skirt.depth)
    :against_skirt if skirt.is_fitted and at == 0 => :dig(scrape_depth)
    :skirt_edge if skirt.is_fitted and at == section.skirt_edge => :dig(skirt.depth)
    else => none
  }
}

fn tunnel(section: Section, from: Place, to: Place) -> Effort? {
  if from != :skirt_edge or to != :inside(:under) { return none }
  :tunnel(section.fence.skirt.width)
}

fn squeeze(section: Section, from: Place, to: Place) -> Effort? {
  match to {
    :inside(:through) => :squeeze(section.opening_at(try foothold(section, from)))
    :inside(:under) if from == :against_skirt => :squeeze(section.fence.skirt.mesh.opening)
    else => none
  }
}
