pub table Unit | plural: Str {
  mm           | "millimeters"
  cm           | "centimeters"
  m            | "meters"
}

// Far longer than any side of a fence, and short enough to square.
pub type Extent = Int where -1_000_000_000 <= it <= 1_000_000_000

// Returns the shortest whole length that spans a rectangle from corner to corner.
pub fn diagonal(width: Extent, height: Extent) -> Int {
  claim result >= 0 and result * result >= width * width + height * height
  claim result >= width.abs() and result >= height.abs()
  claim result == 0 or (result - 1) * (result - 1) < width * width + height * height

  square = width * width + height * height
  root = square.isqrt()
  if root * root == square { root } else { root + 1 }
}

// Returns the height of the tallest rectangle of this width that a length spans.
pub fn tallest_spanned(width: Extent, length: Extent) -> Int {
  require 0 <= width <= length
  claim 0 <= result <= length
  claim every height: Extent {
    (diagonal(width, height) <= length) == (height.abs() <= result)
  }

  (length * length - width * width).isqrt()
}

pub proof fn taller_is_longer(width: Extent, low: Extent, high: Extent) {
  require 0 <= low <= high
  claim diagonal(width, low) <= diagonal(width, high)
}

expect diagonal(30, -40) == 50
expect diagonal(10, 10) == 15
expect diagonal(0, 0) == 0
expect tallest_spanned(30, 50) == 40 and tallest_spanned(31, 50) == 39
