// Points and rectangles, for either drawing. They're in that drawing's units, and y runs downward.

pub data Point { x: F64, y: F64 }

pub fn Point.distance_to(self, other: Point) -> F64 { (other.x - @x).hypot(other.y - @y) }

pub fn Point.part_way(self, other: Point, share: F64) -> Point {
  Point { x: @x + (other.x - @x) * share, y: @y + (other.y - @y) * share }
}

pub fn point_list(points: [Point]) -> Text {
  points.map(at => "{at.x.round_to(1)},{at.y.round_to(1)}").join(" ")
}

// The room that something takes up.
pub data Room { middle: Point, width: F64, height: F64 }

pub fn Room.overlaps(self, other: Room) -> Bool {
  (@middle.x - other.middle.x).abs() < (@width + other.width) / 2.0
    and (@middle.y - other.middle.y).abs() < (@height + other.height) / 2.0
}

// It's 0 for a point inside.
pub fn Room.gap_to(self, at: Point) -> F64 {
  (x, y) = ((at.x - @middle.x).abs() - @width / 2.0, (at.y - @middle.y).abs() - @height / 2.0)
  max(x, 0.0).hypot(max(y, 0.0))
}
