// A move could begin at any of a thousand places, but only a few are worth trying: the highest
// ground in range, and the lowest hold that will do. The claims here say that those miss nothing.
import ./animals { Abilities, Limit }
import ./fence { Level, max_height }
import ./ground { Distance, Ledge, max_distance }
import ./lengths { taller_is_longer, tallest_spanned }
import ./moves { Face, Kind, Move, Place, can_make, gap, grip, landing, may_reach, support }
import ./section { Section }

// Where there's a choice, a jump begins this far back, which is easier to read in a drawing.
const run_up = 60

// Whether `best` is the same sort of place as `place`, and no higher up a face.
pub spec fn stands_for(section: Section, best: Place, place: Place) -> Bool {
  match (best, place) {
    (:ground(_), :ground(_)) => true
    (:hold(face, low), :hold(other, high)) | (:climbed(face, low), :climbed(other, high)) =>
      face == other and low <= high and grip(section, face, low) is not none
    else => best == place
  }
}

// A jump or a climb that gets to one hold gets to any that's lower, but a reach from above may not.
// So a reach for a hold counts as made if it gets to a higher one.
pub spec fn gets_there(section: Section, abilities: Abilities, move: Move) -> Bool {
  can_make(section, abilities, move)
    or (move.kind == :reach
      and move.to is :hold(face, low)
      and grip(section, face, low) is not none
      and any high: Level {
        low < high and can_make(section, abilities, Move { ..move, to: :hold(face, high) })
      })
}

pub proof fn is_as_easy(section: Section, abilities: Abilities, move: Move, best: Place) {
  require can_make(section, abilities, move) and stands_for(section, best, move.to)
  claim gets_there(section, abilities, Move { ..move, to: best })
}

// A reach spans the gap, which is the same whichever level of a face it gets to. So the search can
// pass over whatever is farther out than that.
spec fn is_near_enough(section: Section, abilities: Abilities, from: Place, to: Place) -> Bool {
  if gets_there(section, abilities, Move { kind: :reach, from, to }) {
    may_reach(from, to)
      and support(section, from) is some(start)
      and landing(section, to) is some(end)
      and gap(start, end) <= abilities.reach
  }
}

proof fn lower_is_nearer(
  section: Section,
  abilities: Abilities,
  from: Place,
  face: Face,
  low: Level,
  high: Level,
) {
  claim if low < high
      and support(section, from) is some(start)
      and grip(section, face, low) is some(end)
      and start.height <= end.height
      and can_make(section, abilities, Move { kind: :reach, from, to: :hold(face, high) }) {
    can_make(section, abilities, Move { kind: :reach, from, to: :hold(face, low) })
  }

  if support(section, from) is some(start)
      and grip(section, face, low) is some(end)
      and grip(section, face, high) is some(above)
      and start.height <= end.height <= above.height {
    taller_is_longer(gap(start, end), end.height - start.height, above.height - start.height)
  }
}

// Whether a move ends at this place, or above it if it's a hold.
pub spec fn ends_at(move: Move, place: Place) -> Bool {
  move.to == place
    or ((place, move.to) is (:hold(face, low), :hold(other, high)) and face == other and low < high)
}

// Returns the move as the animal would make it, which is to the lowest hold that it gets to.
fn as_made(section: Section, abilities: Abilities, move: Move) -> Move? {
  claim (result is not none) == gets_there(section, abilities, move)
  claim if result is some(made) {
    made.from == move.from and ends_at(made, move.to) and can_make(section, abilities, made)
  }

  if can_make(section, abilities, move) { return move }
  (:reach, :hold(face, low)) = (move.kind, move.to) else return none
  (start, end) = (try support(section, move.from), try grip(section, face, low))
  prove is_near_enough(section, abilities, move.from, move.to)
  if gap(start, end) > abilities.reach { return none }
  if start.height <= end.height {
    prove every high: Level {
      high <= low or not can_make(section, abilities, Move { ..move, to: :hold(face, high) })
    } by {
      lower_is_nearer(section, abilities, move.from, face, low, high)
    }

    return none
  }

  // It gets to just those holds that are within this far of its own level.
  level = low + start.height - end.height
  leeway = tallest_spanned(gap(start, end), abilities.reach)
  prove every high: Level {
    can_make(section, abilities, Move { ..move, to: :hold(face, high) })
      == (may_reach(move.from, move.to)
        and grip(section, face, high) is not none
        and (high - level).abs() <= leeway)
  }

  high = try first_hold(section, face, try Level.of(max(level - leeway, low + 1)))
  higher = Move { ..move, to: :hold(face, high) }
  if can_make(section, abilities, higher) { higher } else { none }
}

// Returns the lowest level with a grip, from `least` up.
fn first_hold(section: Section, face: Face, least: Level) -> Level? {
  claim if result is some(first) { least <= first and grip(section, face, first) is not none }
  claim every level: Level {
    if least <= level and grip(section, face, level) is not none {
      result is some(first) and first <= level
    }
  }

  if face == :fence { return section.first_grip(least) }
  if grip(section, face, least) is none { none } else { least }
}

// Returns the moves by which the animal can get to a place, the most natural first.
pub fn approaches(section: Section, abilities: Abilities, to: Place) -> List<Move> {
  claim every move in result { ends_at(move, to) and can_make(section, abilities, move) }
  claim every move: Move {
    if move.to == to and gets_there(section, abilities, move) {
      any found in result { stands_for(section, found.from, move.from) }
    }
  }

  var found = List<Move>()
  for done, kind in Kind.all {
    invariant every move: Move {
      if Int(move.kind) < done and move.to == to and gets_there(section, abilities, move) {
        any known in found { stands_for(section, known.from, move.from) }
      }
    }

    tries = starts(section, abilities, kind, to).map(from => Move { kind, from, to })
    found += tries.filter_map(move => as_made(section, abilities, move))
  }

  // The lowest holds come first, since the animal may have to come down from a higher one.
  found.sorted_by(move => if move.to is :hold(_, level) { level } else { 0 })
}

// Wherever such a move could begin, one of these places stands for it, and works too.
spec fn misses_nothing(
  section: Section,
  abilities: Abilities,
  kind: Kind,
  to: Place,
  places: [Place],
) -> Bool {
  every from: Place {
    has_stand_in(section, abilities, Move { kind, from, to }, places)
  }
}

spec fn has_stand_in(section: Section, abilities: Abilities, move: Move, places: [Place]) -> Bool {
  if gets_there(section, abilities, move) {
    any best in places {
      stands_for(section, best, move.from)
        and gets_there(section, abilities, Move { ..move, from: best })
    }
  }
}

fn starts(section: Section, abilities: Abilities, kind: Kind, to: Place) -> List<Place> {
  claim misses_nothing(section, abilities, kind, to, result)

  match (kind, to) {
    (:jump, _) => takeoffs(section, abilities, to)
    (:climb, :rock(index) | :climbed(:rock(index), _)) =>
      rock_feet(section, index) + lowest_holds(section, abilities, kind, :rock(index), to)
    (:climb, :climbed(:fence, _)) | (:squeeze, :inside(:through)) =>
      [:ground(0)] + lowest_holds(section, abilities, kind, :fence, to)
    (:reach, _) => within_reach(section, abilities, to)
    (:dig, _) => [:ground(0), :ground(section.skirt_edge)]
    (:tunnel, _) => [:skirt_edge]
    (:squeeze, _) => [:against_skirt]
    else => []
  }
}

fn takeoffs(section: Section, abilities: Abilities, to: Place) -> List<Place> {
  claim misses_nothing(section, abilities, :jump, to, result)

  target = landing(section, to) else return []
  nearby = Place.ground(min(target.far + min(run_up, abilities.jump_across), max_distance))
  highest = Place.ground(summit_near(section, target, abilities.jump_across))
  places = [nearby, highest] + List.filled_by(section.rock_tops.size, index => Place.rock(index))

  // A jump that works from any ground works from the highest, and every rock is tried.
  prove every at: Distance {
    if can_make(section, abilities, Move { kind: :jump, from: :ground(at), to }) {
      can_make(section, abilities, Move { kind: :jump, from: highest, to })
    }
  }

  prove every from: Place {
    if from is :rock(index) and index < section.rock_tops.size { places[index + 2] == from }
  }

  places
}

fn rock_feet(section: Section, index: Size) -> List<Place> {
  top = section.rock_tops.get(index) else return []
  [:ground(summit_near(section, top, 0))]
}

// Returns where the ground is highest, within `range` of a ledge.
fn summit_near(section: Section, ledge: Ledge, range: Limit) -> Distance {
  claim ledge.near - range <= result <= ledge.far + range
  claim every at: Distance {
    if ledge.near - range <= at <= ledge.far + range {
      section.ground.elevation(at) <= section.ground.elevation(result)
    }
  }

  section.ground.summit(max(ledge.near - range, 0), min(ledge.far + range, max_distance))
}

fn within_reach(section: Section, abilities: Abilities, to: Place) -> List<Place> {
  claim misses_nothing(section, abilities, :reach, to, result)

  prove every from: Place { is_near_enough(section, abilities, from, to) }

  target = landing(section, to) else return []
  var places = ground_within_reach(section, abilities, to)
  if to == :inside(:over) {
    // An animal that can climb to the top of the mesh has no need to stretch for the lip.
    places.push(:climbed(:fence, section.fence.height))
    places += lowest_holds(section, abilities, :reach, :fence, to)
  }

  for index, top in section.rock_tops {
    invariant every from: Place {
      if not is_on_rock_from(index, from) {
        has_stand_in(section, abilities, Move { kind: :reach, from, to }, places)
      }
    }

    if gap(top, target) > abilities.reach { continue }
    places.push(:rock(index))
    if may_reach(:hold(:rock(index), 0), to) {
      places += lowest_holds(section, abilities, :reach, :rock(index), to)
    }
  }

  places
}

// Returns the first place on the ground that a reach works from, going out from the fence.
fn ground_within_reach(section: Section, abilities: Abilities, to: Place) -> List<Place> {
  claim every at: Distance {
    has_stand_in(section, abilities, Move { kind: :reach, from: :ground(at), to }, result)
  }

  prove every at: Distance { is_near_enough(section, abilities, :ground(at), to) }

  target = landing(section, to) else return []
  near = max(target.near - abilities.reach, 0)
  for at in near..min(target.far + abilities.reach, max_distance) + 1 {
    move = Move { kind: :reach, from: :ground(at), to }
    if as_made(section, abilities, move) is not none { return [move.from] }
  }

  []
}

// Whether a place is on this rock or a later one.
spec fn is_on_rock_from(first: Int, place: Place) -> Bool {
  place is :rock(index) | :hold(:rock(index), _) | :climbed(:rock(index), _) and index >= first
}

// Returns the lowest level of a face that the move works from, whether it's climbed to or not.
fn lowest_holds(
  section: Section,
  abilities: Abilities,
  kind: Kind,
  face: Face,
  to: Place,
) -> List<Place> {
  claim every from: Place {
    if from is :hold(held, _) | :climbed(held, _) and held == face {
      has_stand_in(section, abilities, Move { kind, from, to }, result)
    }
  }

  prove every level: Level {
    if gets_there(section, abilities, Move { kind, from: :climbed(face, level), to }) {
      kind != :climb and gets_there(section, abilities, Move { kind, from: :hold(face, level), to })
    }
  }

  lowest = lowest_hold(section, abilities, kind, face, to) else return []
  prove grip(section, face, lowest) is not none
  prove kind == :climb
    or gets_there(section, abilities, Move { kind, from: :climbed(face, lowest), to })
  [:climbed(face, lowest), :hold(face, lowest)]
}

fn lowest_hold(
  section: Section,
  abilities: Abilities,
  kind: Kind,
  face: Face,
  to: Place,
) -> Level? {
  claim if result is some(level) {
    gets_there(section, abilities, Move { kind, from: :hold(face, level), to })
  }

  claim every level: Level {
    if gets_there(section, abilities, Move { kind, from: :hold(face, level), to }) {
      result is some(lowest) and lowest <= level
    }
  }

  for level in 0..max_height + 1 {
    move = Move { kind, from: :hold(face, level), to }
    if as_made(section, abilities, move) is not none { return level }
  }

  none
}
