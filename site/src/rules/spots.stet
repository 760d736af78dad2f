// The places on the fence line that have been surveyed, each with its own ground.
import json { Json }
import unicode
import ./ground { Ground, survey_count }
import ./indexes { indexes }
import ./perimeter { Perimeter, Position, Side }

pub const max_spots = 20
pub const max_name_length = 30

// A spot is on each side that passes within this many meters of it.
const nearness = 5

pub type SpotName = Text where 1 <= it.char_count() <= max_name_length and unicode.trim(it) == it

pub data Spot is Json { name: SpotName, position: Position, ground: Ground }

pub type Spots = List<Spot> where 1 <= it.size <= max_spots and are_named_apart(it)

fn are_named_apart(spots: [Spot]) -> Bool {
  claim result == spots.all_distinct(spot => spot.name)

  spots.size.all_below(i => i.all_below(j => spots[i].name != spots[j].name))
}

const first_name: SpotName = "Spot 1"

// The spots of a design that has just one piece of ground.
pub fn only_spot(ground: Ground, perimeter: Perimeter) -> Spots {
  claim result.size == 1 and result[0].ground == ground

  [Spot { name: first_name, position: perimeter.sides()[0].middle(), ground }]
}

pub fn Spot.is_on(self, side: Side) -> Bool { side.passes_within(nearness, @position) }

// Returns the indexes of the sides that it's on.
pub fn Spot.sides(self, perimeter: Perimeter) -> List<Size> {
  perimeter.sides_where(side => @is_on(side))
}

// Returns the indexes of the sides that have no spot.
pub fn unsurveyed_sides(spots: [Spot], perimeter: Perimeter) -> List<Size> {
  perimeter.sides_where(side => not spots.any(spot => spot.is_on(side)))
}

pub fn add_spot(edit spots: Spots, perimeter: Perimeter) {
  if spots.size >= max_spots { return }
  side = perimeter.sides()[unsurveyed_sides(spots, perimeter).first() else 0]
  var number = 1
  while spots.any(spot => spot.name == "Spot {number}") { number += 1 }
  ground = Ground { survey: List.filled(survey_count, 0), rocks: [] }
  spots.push(Spot { name: "Spot {number}", position: side.middle(), ground })
}

pub fn remove_spot(edit spots: Spots, index: Size) {
  if spots.size > 1 and index < spots.size { _ = spots.remove(index) }
}

// Returns the name that typing this would give a spot, or none if it's refused.
pub fn name_for(spots: [Spot], index: Size, typed: Str) -> SpotName? {
  name = try SpotName.of(unicode.trim(typed))
  is_taken = indexes(spots.size).any(other => other != index and spots[other].name == name)
  if is_taken { none } else { name }
}
