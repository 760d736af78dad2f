// Fits the perimeter and the spots into the plan, with north at the top.
import ../rules/design { Design }
import ../rules/perimeter { Corner, Side }
import ../wording/order { length_label }
import ./scene { Point }

pub const plan_width = 700.0
pub const plan_height = 380.0
const margin = 50.0
pub const label_height = 24.0

// `scale` is the plan's units to a meter, and `east` and `north` are at its middle.
pub data Frame { scale: F64, east: F64, north: F64 }

pub fn Frame.around(design: Design) -> Frame {
  places =
    design.perimeter.corners.map(stake => stake.corner()) + design.spots.map(spot => spot.position)
  (east, width) = middle_and_size(places.map(place => Int(place.east)))
  (north, height) = middle_and_size(places.map(place => Int(place.north)))
  scale = min((plan_width - 2.0 * margin) / width, (plan_height - 2.0 * margin) / height)
  Frame { scale, east, north }
}

fn middle_and_size(coordinates: [Int]) -> (F64, F64) {
  sorted = coordinates.sorted()
  (least, most) = (sorted[0], sorted[sorted.size - 1])
  (F64(least + most) / 2.0, F64(max(most - least, 10)))
}

pub fn Frame.place(self, corner: Corner) -> Point {
  Point {
    x: plan_width / 2.0 + (F64(corner.east) - @east) * @scale,
    y: plan_height / 2.0 - (F64(corner.north) - @north) * @scale,
  }
}

// This allows for a phone, where the print is largest.
pub fn label_width(side: Side) -> F64 {
  if side.taped_length() is none { 90.0 } else { F64(length_label(side).size) * 10.0 }
}

// Returns where a side's length is written, or none if it's too short for that.
pub fn Frame.place_length(self, side: Side) -> Point? {
  (from, to) = (@place(side.from), @place(side.to))
  middle = from.part_way(to, 0.5)
  length = from.distance_to(to)
  if length <= 70.0 { return none }
  if side.taped_length() is not none {
    outward = Point { x: (to.y - from.y) / length, y: (from.x - to.x) / length }
    return place_wide_label(middle, outward, label_width(side))
  }

  Point {
    x: middle.x + (to.y - from.y) * 42.0 / length,
    y: middle.y + 4.0 - (to.x - from.x) * 18.0 / length,
  }
}

// A taped side's label is wider than the margin, so it crosses to the other side of its line if it
// would run off the plan.
fn place_wide_label(middle: Point, outward: Point, width: F64) -> Point {
  clear = (outward.x.abs() * width + outward.y.abs() * label_height) / 2.0 + 9.0
  (least, most) = (width / 2.0, plan_width - width / 2.0)
  away = if least <= middle.x + outward.x * clear <= most { clear } else { -clear }
  Point {
    x: (middle.x + outward.x * away).clamp(least, most),
    y: middle.y + 4.0 + outward.y * away,
  }
}
