// Fits the perimeter into the plan, with north at the top.
import ../rules/perimeter { Corner, Perimeter }
import ./scene { Point }

pub const plan_width = 700.0
pub const plan_height = 380.0
const margin = 50.0

// `scale` is the plan's units to a meter, and `east` and `north` are at its middle.
pub data Frame { scale: F64, east: F64, north: F64 }

pub fn Frame.around(perimeter: Perimeter) -> Frame {
  (east, width) = middle_and_size(perimeter.corners.map(corner => Int(corner.east)))
  (north, height) = middle_and_size(perimeter.corners.map(corner => Int(corner.north)))
  scale = min((plan_width - 2.0 * margin) / width, (plan_height - 2.0 * margin) / height)
  Frame { scale, east, north }
}

fn middle_and_size(coordinates: [Int]) -> (F64, F64) {
  sorted = coordinates.sorted()
  (least, most) = (sorted[0], sorted[sorted.size - 1])
  (F64(least + most) / 2.0, F64(max(most - least, 10)))
}

pub fn Frame.place(self, corner: Corner) -> Point {
  Point {
    x: plan_width / 2.0 + (F64(corner.east) - @east) * @scale,
    y: plan_height / 2.0 - (F64(corner.north) - @north) * @scale,
  }
}
