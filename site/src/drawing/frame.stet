// Fits the perimeter and the spots into the plan, with north at the top.
import ../rules/design { Design }
import ../rules/perimeter { Corner, Side }
import ./scene { Point }

pub const plan_width = 700.0
pub const plan_height = 380.0
const margin = 50.0

// `scale` is the plan's units to a meter, and `east` and `north` are at its middle.
pub data Frame { scale: F64, east: F64, north: F64 }

pub fn Frame.around(design: Design) -> Frame {
  places =
    design.perimeter.corners.map(stake => stake.corner()) + design.spots.map(spot => spot.position)
  (east, width) = middle_and_size(places.map(place => Int(place.east)))
  (north, height) = middle_and_size(places.map(place => Int(place.north)))
  scale = min((plan_width - 2.0 * margin) / width, (plan_height - 2.0 * margin) / height)
  Frame { scale, east, north }
}

fn middle_and_size(coordinates: [Int]) -> (F64, F64) {
  sorted = coordinates.sorted()
  (least, most) = (sorted[0], sorted[sorted.size - 1])
  (F64(least + most) / 2.0, F64(max(most - least, 10)))
}

pub fn Frame.place(self, corner: Corner) -> Point {
  Point {
    x: plan_width / 2.0 + (F64(corner.east) - @east) * @scale,
    y: plan_height / 2.0 - (F64(corner.north) - @north) * @scale,
  }
}

// Returns where a side's length is written, or none if it's too short for that.
pub fn Frame.place_length(self, side: Side) -> Point? {
  (from, to) = (@place(side.from), @place(side.to))
  middle = from.part_way(to, 0.5)
  length = from.distance_to(to)
  if length <= 70.0 { return none }
  Point {
    x: middle.x + (to.y - from.y) * 42.0 / length,
    y: middle.y + 4.0 - (to.x - from.x) * 18.0 / length,
  }
}
