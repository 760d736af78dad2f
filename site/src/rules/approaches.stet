// A move could begin at any of a thousand places, but only a few are worth trying: the highest
// ground in range, and the lowest hold that will do. The claims here say that those miss nothing.
import ./animals { Abilities, Limit }
import ./fence { Level, max_height }
import ./ground { Distance, Ledge, max_distance }
import ./moves { Face, Kind, Move, Place, can_make, grip, landing }
import ./section { Section }

// Where there's a choice, a jump begins this far back, which is easier to read in a drawing.
const run_up = 60

// Whether `best` is the same sort of place as `place`, and at least as easy to get to.
pub spec fn stands_for(section: Section, best: Place, place: Place) -> Bool {
  match (best, place) {
    (:ground(_), :ground(_)) => true
    (:hold(face, low), :hold(other, high)) | (:climbed(face, low), :climbed(other, high)) =>
      face == other and low <= high and grip(section, face, low) is not none
    else => best == place
  }
}

pub proof fn is_as_easy(section: Section, abilities: Abilities, move: Move, best: Place) {
  require can_make(section, abilities, move) and stands_for(section, best, move.to)
  claim can_make(section, abilities, Move { ..move, to: best })
}

// Returns the moves by which the animal can get to a place, the most natural first.
pub fn approaches(section: Section, abilities: Abilities, to: Place) -> List<Move> {
  claim every move in result { move.to == to and can_make(section, abilities, move) }
  claim every move: Move {
    if move.to == to and can_make(section, abilities, move) {
      any found in result { stands_for(section, found.from, move.from) }
    }
  }

  var found = List<Move>()
  for done, kind in Kind.all {
    invariant every move: Move {
      if Int(move.kind) < done and move.to == to and can_make(section, abilities, move) {
        any known in found { stands_for(section, known.from, move.from) }
      }
    }

    tries = starts(section, abilities, kind, to).map(from => Move { kind, from, to })
    found += tries.filter(move => can_make(section, abilities, move))
  }

  found
}

// Wherever such a move could begin, one of these places stands for it, and works too.
spec fn misses_nothing(
  section: Section,
  abilities: Abilities,
  kind: Kind,
  to: Place,
  places: [Place],
) -> Bool {
  every from: Place {
    has_stand_in(section, abilities, Move { kind, from, to }, places)
  }
}

spec fn has_stand_in(section: Section, abilities: Abilities, move: Move, places: [Place]) -> Bool {
  if can_make(section, abilities, move) {
    any best in places {
      stands_for(section, best, move.from)
        and can_make(section, abilities, Move { ..move, from: best })
    }
  }
}

fn starts(section: Section, abilities: Abilities, kind: Kind, to: Place) -> List<Place> {
  claim misses_nothing(section, abilities, kind, to, result)

  match (kind, to) {
    (:jump, _) => takeoffs(section, abilities, to)
    (:climb, :rock(index) | :climbed(:rock(index), _)) =>
      rock_feet(section, index) + lowest_holds(section, abilities, kind, :rock(index), to)
    (:climb, :climbed(:fence, _)) | (:squeeze, :inside(:through)) =>
      [:ground(0)] + lowest_holds(section, abilities, kind, :fence, to)
    (:reach, :inside(:over)) => near_the_lip(section, abilities)
    (:dig, _) => [:ground(0), :ground(section.skirt_edge)]
    (:tunnel, _) => [:skirt_edge]
    (:squeeze, _) => [:against_skirt]
    else => []
  }
}

fn takeoffs(section: Section, abilities: Abilities, to: Place) -> List<Place> {
  claim misses_nothing(section, abilities, :jump, to, result)

  target = landing(section, to) else return []
  nearby = Place.ground(min(target.far + min(run_up, abilities.jump_across), max_distance))
  highest = Place.ground(summit_near(section, target, abilities.jump_across))
  places = [nearby, highest] + List.filled_by(section.rock_tops.size, index => Place.rock(index))

  // A jump that works from any ground works from the highest, and every rock is tried.
  prove every at: Distance {
    if can_make(section, abilities, Move { kind: :jump, from: :ground(at), to }) {
      can_make(section, abilities, Move { kind: :jump, from: highest, to })
    }
  }

  prove every from: Place {
    if from is :rock(index) and index < section.rock_tops.size { places[index + 2] == from }
  }

  places
}

fn rock_feet(section: Section, index: Size) -> List<Place> {
  top = section.rock_tops.get(index) else return []
  [:ground(summit_near(section, top, 0))]
}

// Returns where the ground is highest, within `range` of a ledge.
fn summit_near(section: Section, ledge: Ledge, range: Limit) -> Distance {
  claim ledge.near - range <= result <= ledge.far + range
  claim every at: Distance {
    if ledge.near - range <= at <= ledge.far + range {
      section.ground.elevation(at) <= section.ground.elevation(result)
    }
  }

  section.ground.summit(max(ledge.near - range, 0), min(ledge.far + range, max_distance))
}

fn near_the_lip(section: Section, abilities: Abilities) -> List<Place> {
  claim misses_nothing(section, abilities, :reach, :inside(:over), result)

  // An animal that can climb to the top of the mesh has no need to stretch for the lip.
  var places: List<Place> = [:ground(0), :climbed(:fence, section.fence.height)]
  places += lowest_holds(section, abilities, :reach, :fence, :inside(:over))
  for index in 0..section.rock_tops.size {
    invariant every from: Place {
      if not is_on_rock_from(index, from) {
        has_stand_in(section, abilities, Move { kind: :reach, from, to: :inside(:over) }, places)
      }
    }

    places.push(:rock(index))
    places += lowest_holds(section, abilities, :reach, :rock(index), :inside(:over))
  }

  places
}

// Whether a place is on this rock or a later one.
spec fn is_on_rock_from(first: Int, place: Place) -> Bool {
  place is :rock(index) | :hold(:rock(index), _) | :climbed(:rock(index), _) and index >= first
}

// Returns the lowest level of a face that the move works from, whether it's climbed to or not.
fn lowest_holds(
  section: Section,
  abilities: Abilities,
  kind: Kind,
  face: Face,
  to: Place,
) -> List<Place> {
  claim every from: Place {
    if from is :hold(held, _) | :climbed(held, _) and held == face {
      has_stand_in(section, abilities, Move { kind, from, to }, result)
    }
  }

  lowest = lowest_hold(section, abilities, kind, face, to) else return []
  [:climbed(face, lowest), :hold(face, lowest)]
}

fn lowest_hold(
  section: Section,
  abilities: Abilities,
  kind: Kind,
  face: Face,
  to: Place,
) -> Level? {
  claim if result is some(level) {
    can_make(section, abilities, Move { kind, from: :hold(face, level), to })
  }

  claim every level: Level {
    if can_make(section, abilities, Move { kind, from: :hold(face, level), to }) {
      result is some(lowest) and lowest <= level
    }
  }

  for level in 0..max_height + 1 {
    if can_make(section, abilities, Move { kind, from: :hold(face, level), to }) { return level }
  }

  none
}
