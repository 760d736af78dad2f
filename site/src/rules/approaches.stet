// A move could begin at any of a thousand places, but only a few are worth trying: the highest
// ground in range, and the lowest hold that will do. The claims here say that those miss nothing.
import ./animals { Abilities, Limit }
import ./fence { Level, max_height }
import ./ground { Distance, Ledge, max_distance }
import ./moves { Kind, Move, Place, can_make, landing }
import ./section { Section }

// Where there's a choice, a jump begins this far back, which is easier to read in a drawing.
const run_up = 60

// Whether `best` is the same sort of place as `place`, and at least as easy to get to.
pub spec fn stands_for(section: Section, best: Place, place: Place) -> Bool {
  match (best, place) {
    (:ground(_), :ground(_)) => true
    (:hold(low), :hold(high)) => low <= high and section.has_grip(low)
    (:climbed(low), :climbed(high)) => low <= high and section.has_grip(low)
    else => best == place
  }
}

pub proof fn is_as_easy(section: Section, abilities: Abilities, move: Move, best: Place) {
  require can_make(section, abilities, move) and stands_for(section, best, move.to)
  claim can_make(section, abilities, Move { ..move, to: best })
}

// Returns the moves by which the animal can get to a place, the most natural first.
pub fn approaches(section: Section, abilities: Abilities, to: Place) -> List<Move> {
  claim every move in result { move.to == to and can_make(section, abilities, move) }
  claim every move: Move {
    if move.to == to and can_make(section, abilities, move) {
      any found in result { stands_for(section, found.from, move.from) }
    }
  }

  var found = List<Move>()
  for done, kind in Kind.all {
    invariant every move: Move {
      if Int(move.kind) < done and move.to == to and can_make(section, abilities, move) {
        any known in found { stands_for(section, known.from, move.from) }
      }
    }

    tries = starts(section, abilities, kind, to).map(from => Move { kind, from, to })
    found += tries.filter(move => can_make(section, abilities, move))
  }

  found
}

// Wherever such a move could begin, one of these places stands for it, and works too.
spec fn misses_nothing(
  section: Section,
  abilities: Abilities,
  kind: Kind,
  to: Place,
  places: [Place],
) -> Bool {
  every from: Place {
    if can_make(section, abilities, Move { kind, from, to }) {
      any best in places {
        stands_for(section, best, from)
          and can_make(section, abilities, Move { kind, from: best, to })
      }
    }
  }
}

fn starts(section: Section, abilities: Abilities, kind: Kind, to: Place) -> List<Place> {
  claim misses_nothing(section, abilities, kind, to, result)

  match (kind, to) {
    (:jump, _) => takeoffs(section, abilities, to)
    (:climb, :rock(index)) => rock_feet(section, index)
    (:climb, :climbed(_)) | (:reach, :inside(:over)) | (:squeeze, :inside(:through)) =>
      footholds(section, abilities, kind, to)
    (:dig, _) => [:ground(0), :ground(section.skirt_edge)]
    (:tunnel, _) => [:skirt_edge]
    (:squeeze, _) => [:against_skirt]
    else => []
  }
}

fn takeoffs(section: Section, abilities: Abilities, to: Place) -> List<Place> {
  claim misses_nothing(section, abilities, :jump, to, result)

  target = landing(section, to) else return []
  nearby = Place.ground(min(target.far + min(run_up, abilities.jump_across), max_distance))
  highest = Place.ground(summit_near(section, target, abilities.jump_across))
  places = [nearby, highest] + List.filled_by(section.rock_tops.size, index => Place.rock(index))

  // A jump that works from any ground works from the highest, and every rock is tried.
  prove every at: Distance {
    if can_make(section, abilities, Move { kind: :jump, from: :ground(at), to }) {
      can_make(section, abilities, Move { kind: :jump, from: highest, to })
    }
  }

  prove every from: Place {
    if from is :rock(index) and index < section.rock_tops.size { places[index + 2] == from }
  }

  places
}

fn rock_feet(section: Section, index: Size) -> List<Place> {
  top = section.rock_tops.get(index) else return []
  [:ground(summit_near(section, top, 0))]
}

// Returns where the ground is highest, within `range` of a ledge.
fn summit_near(section: Section, ledge: Ledge, range: Limit) -> Distance {
  claim ledge.near - range <= result <= ledge.far + range
  claim every at: Distance {
    if ledge.near - range <= at <= ledge.far + range {
      section.ground.elevation(at) <= section.ground.elevation(result)
    }
  }

  section.ground.summit(max(ledge.near - range, 0), min(ledge.far + range, max_distance))
}

fn footholds(section: Section, abilities: Abilities, kind: Kind, to: Place) -> List<Place> {
  require kind is :climb | :reach | :squeeze and to is :climbed(_) | :inside(:over | :through)
  claim misses_nothing(section, abilities, kind, to, result)

  // Having climbed to a level allows nothing that landing there wouldn't.
  prove every level: Level {
    if can_make(section, abilities, Move { kind, from: :climbed(level), to }) {
      can_make(section, abilities, Move { kind, from: :hold(level), to })
    }
  }

  lowest = lowest_hold(section, abilities, kind, to) else return []

  // And only a second climb is ruled out by having climbed.
  prove kind == :climb or can_make(section, abilities, Move { kind, from: :climbed(lowest), to })

  // An animal that can climb to the top of the mesh has no need to stretch for the lip.
  easiest = if kind == :reach { section.fence.height } else { lowest }
  [:ground(0), :climbed(easiest), :climbed(lowest), :hold(lowest)]
}

fn lowest_hold(section: Section, abilities: Abilities, kind: Kind, to: Place) -> Level? {
  claim if result is some(level) {
    can_make(section, abilities, Move { kind, from: :hold(level), to })
  }

  claim every level: Level {
    if can_make(section, abilities, Move { kind, from: :hold(level), to }) {
      result is some(lowest) and lowest <= level
    }
  }

  for level in 0..max_height + 1 {
    if can_make(section, abilities, Move { kind, from: :hold(level), to }) { return level }
  }

  none
}
