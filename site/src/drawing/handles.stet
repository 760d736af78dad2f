// Finds what a press in either drawing is meant for. A handle is any shape that can be dragged: an
// adjuster, a corner, or a spot's dot or marker.
import ./geometry { Point }

// Each has the distance from its middle to its edge, or for a diamond to its tips.
pub type Shape = disc(F64) | square(F64) | diamond(F64)

// A shape that's drawn, and the part of the design that dragging it moves.
pub data Handle<T> { part: T, at: Point, shape: Shape, phone_scale: F64 = 1.0 }

// Returns the part that's in sight at a point, or else the one whose edge is nearest, if that's
// within reach. The handles are in the order that they're drawn, so a tie goes to the last.
pub fn part_at<T: Copy + Owned>(
  handles: [Handle<T>],
  point: Point,
  reach: F64,
  is_phone: Bool,
) -> T? {
  nearest = try handles.reversed().min_by(handle => handle.gap_to(point, is_phone))
  if nearest.gap_to(point, is_phone) <= reach { nearest.part } else { none }
}

// It's 0 anywhere inside the shape.
fn Handle.gap_to<T>(self, point: Point, is_phone: Bool) -> F64 {
  scale = if is_phone { @phone_scale } else { 1.0 }
  (x, y) = (point.x - @at.x, point.y - @at.y)
  match @shape {
    :disc(radius) => max(x.hypot(y) - radius * scale, 0.0)
    :square(half) => gap_to_square(x, y, half * scale)
    :diamond(half) => gap_to_square(x + y, x - y, half * scale) / 2.0.sqrt()
  }
}

fn gap_to_square(x: F64, y: F64, half: F64) -> F64 {
  max(x.abs() - half, 0.0).hypot(max(y.abs() - half, 0.0))
}
