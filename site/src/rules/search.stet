// Chains moves into a route, working back from the inside until it gets to open ground.
import ./animals { Abilities }
import ./approaches { approaches, ends_at, gets_there, is_as_easy, stands_for }
import ./fence { max_height }
import ./ground { max_rocks }
import ./moves { Face, Move, Place, Way, can_make, is_route, leads_to }
import ./section { Section }

// A place from which the animal can get in, and the moves that it takes from there.
data Lead { place: Place, moves: List<Move> }

pub spec fn has_no_route(section: Section, abilities: Abilities, way: Way) -> Bool {
  every moves: List<Move> { not is_route(section, abilities, moves, way) }
}

pub fn find_route(section: Section, abilities: Abilities, way: Way) -> List<Move>? {
  claim if result is some(moves) { is_route(section, abilities, moves, way) }
  claim if result is none { has_no_route(section, abilities, way) }
  claim terminates
  claim never panics

  goal = Place.inside(way)
  var leads: List<Lead> = [Lead { place: goal, moves: [] }]
  var next = 0
  while next < leads.size {
    decreases place_count - next
    invariant are_numbered_apart(leads)
    invariant every lead in leads { is_sound(section, abilities, lead, goal) }

    // No way to any lead before `next` has been missed.
    invariant every i in 0..next { is_explored(section, abilities, leads[i].place, leads) }

    proof pigeonhole_in_range(leads, lead => number_of(lead.place), 0, place_count)
    lead = copy leads[next]
    found = approaches(section, abilities, lead.place)
    spec known_before = leads
    for done, move in found {
      invariant are_numbered_apart(leads)
      invariant every i in 0..done {
        any known in leads { known.place == found[i].from }
      }

      if leads.any(known => known.place == move.from) { continue }
      moves = lead.after(move, section, abilities)
      if move.from is :ground(_) { return moves }
      leads.push(Lead { place: move.from, moves })
    }

    // This lead is now explored.
    prove is_explored(section, abilities, lead.place, leads)

    // Adding leads hasn't undone that for the earlier ones.
    prove every place: Place {
      if is_covered(section, place, known_before) { is_covered(section, place, leads) }
    }

    next += 1
  }

  proof rules_out_routes(section, abilities, way, leads)
  none
}

// Returns a move and then the rest of the way in. If it ends above this lead's hold, the animal
// goes on from there if it can, and otherwise lets itself down until it can.
fn Lead.after(self, move: Move, section: Section, abilities: Abilities) -> List<Move> {
  proved require ends_at(move, @place) and can_make(section, abilities, move)
  claim result.size > 0 and result[0] == move
  claim every way: Way {
    if is_sound(section, abilities, self, :inside(way)) {
      leads_to(section, abilities, result, :inside(way))
    }
  }

  (:hold(face, low), :hold(_, high), some(next)) =
    (@place, move.to, @moves.first()) else return [move] + @moves

  onward = Move { ..next, from: move.to }
  if can_make(section, abilities, onward) { return [move, onward] + @moves[1..] }
  var level = high
  while level > low
      and not can_make(section, abilities, Move { ..next, from: :climbed(face, level) }) {
    level -= 1
  }

  down = Move { kind: :climb, from: move.to, to: :climbed(face, level) }
  [move, down, Move { ..next, from: down.to }] + @moves[1..]
}

// Whether moves that were found in another section are a route in this one too.
pub fn is_still_open(section: Section, abilities: Abilities, moves: [Move], way: Way) -> Bool {
  claim if result { not has_no_route(section, abilities, way) }

  moves.first()?.from is some(:ground(_))
    and moves.last()?.to == :inside(way)
    and (moves.size - 1).all_below(i => moves[i].to == moves[i + 1].from)
    and moves.all(move => can_make(section, abilities, move))
}

// The search ends because no place is a lead twice, and there are only so many that can be.
const place_count = 3 + (1 + max_rocks) * places_per_face
const places_per_face = 2 * (max_height + 1) + 1

spec fn number_of(place: Place) -> Int {
  match place {
    :ground(_) => -1
    :inside(_) => 0
    :against_skirt => 1
    :skirt_edge => 2
    :hold(face, level) => first_number(face) + level
    :climbed(face, level) => first_number(face) + (max_height + 1) + level
    :rock(index) => first_number(:rock(index)) + 2 * (max_height + 1)
  }
}

spec fn first_number(face: Face) -> Int {
  if face is :rock(index) { 3 + (1 + index) * places_per_face } else { 3 }
}

spec fn are_numbered_apart(leads: [Lead]) -> Bool {
  leads.all_distinct(lead => number_of(lead.place))
    and every lead in leads { 0 <= number_of(lead.place) < place_count }
}

spec fn is_sound(section: Section, abilities: Abilities, lead: Lead, goal: Place) -> Bool {
  if lead.moves.is_empty() { return lead.place == goal }
  lead.place is not :ground(_)
    and lead.moves[0].from == lead.place
    and leads_to(section, abilities, lead.moves, goal)
}

spec fn is_covered(section: Section, place: Place, leads: [Lead]) -> Bool {
  any lead in leads { stands_for(section, lead.place, place) }
}

// A lead stands for the start of every move that ends at this place.
spec fn is_explored(section: Section, abilities: Abilities, place: Place, leads: [Lead]) -> Bool {
  every move: Move {
    if move.to == place and gets_there(section, abilities, move) {
      is_covered(section, move.from, leads)
    }
  }
}

// Followed backward, a route never leaves the leads. None of them is on the ground, so it can't
// have begun there.
proof fn rules_out_routes(section: Section, abilities: Abilities, way: Way, leads: [Lead]) {
  require is_covered(section, :inside(way), leads)
  require every lead in leads { is_explored(section, abilities, lead.place, leads) }
  require every lead in leads { lead.place is not :ground(_) }
  claim has_no_route(section, abilities, way)

  prove every moves: List<Move> {
    if leads_to(section, abilities, moves, :inside(way)) { moves[0].from is not :ground(_) }
  } by {
    stays_covered(section, abilities, :inside(way), leads, moves, 0)
  }
}

proof fn stays_covered(
  section: Section,
  abilities: Abilities,
  goal: Place,
  leads: [Lead],
  moves: [Move],
  at: Size,
) {
  require at < moves.size and leads_to(section, abilities, moves, goal)
  require is_covered(section, goal, leads)
  require every lead in leads { is_explored(section, abilities, lead.place, leads) }
  claim is_covered(section, moves[at].from, leads)
  decreases moves.size - at

  if at + 1 < moves.size {
    stays_covered(section, abilities, goal, leads, moves, at + 1)
  }

  if leads.first_where(lead => stands_for(section, lead.place, moves[at].to)) is some(lead) {
    is_as_easy(section, abilities, moves[at], lead.place)
  }
}
