// The fence line. Corners and taped figures are in meters, and lengths in centimeters.
import json { Json }
import ./fence { Spacing }
import ./indexes { indexes }
import ./lengths { diagonal }

pub const min_corners = 3
pub const max_corners = 26  // Each is named by a letter.
pub const max_coordinate = 9999
pub const max_taped: Meters = 30_000

// No side is longer than going right across the plan, and then right up it, even if it's taped.
const max_side = 4 * max_coordinate * 100

pub type Coordinate = Int where -max_coordinate <= it <= max_coordinate
pub type Meters = Decimal(2)
pub type Taped = Meters where 0 <= it <= max_taped

// Where a corner or a spot is.
pub data Position is Json { east: Coordinate, north: Coordinate }

// A corner of the fence, with the figure that was taped along the ground from it to the next. Other
// files can only move it by `move_corner`.
pub type Corner {
  pub readonly east: Coordinate,
  pub readonly north: Coordinate,
  pub taped: Taped? = none,
}

pub Corner is Json

pub type Corners = List<Corner> where min_corners <= it.size <= max_corners
pub data Perimeter is Json { corners: Corners }
pub data Side { from: Position, to: Position, taped: Taped? }

pub fn corner_name(index: Int) -> Text { "{Char(u8('A' + index))}" }

pub fn Corner.new(east: Coordinate, north: Coordinate) -> Corner { Corner { east, north } }

pub fn Corner.position(self) -> Position { Position { east: @east, north: @north } }

fn Corner.side_to(self, next: Corner) -> Side {
  claim result.from == Position { east: @east, north: @north } and result.taped == @taped
  claim result.to == Position { east: next.east, north: next.north }

  Side { from: @position(), to: next.position(), taped: @taped }
}

pub fn Perimeter.sides(self) -> List<Side> {
  // The sides go to every corner in turn, and back to the first.
  claim result.size == @corners.size and result[result.size - 1].to == @corners[0].position()
  claim every i in 0..result.size { result[i].from == @corners[i].position() }
  claim every i in 1..result.size { result[i - 1].to == @corners[i].position() }
  claim every i in 0..result.size { result[i].taped == @corners[i].taped }

  last = @corners.size - 1
  List.filled_by(
    @corners.size,
    i => @corners[i].side_to(@corners[if i == last { 0 } else { i + 1 }]),
  )
}

// Returns the indexes of the sides that pass a test.
pub fn Perimeter.sides_where(self, passes: fn(Side) -> Bool) -> List<Size> {
  sides = @sides()
  indexes(sides.size).filter(index => passes(sides[index]))
}

// It's rounded up to the next centimeter, so that nothing is ordered short.
pub fn Side.level_length(self) -> Int {
  spec east = @to.east - @from.east
  spec north = @to.north - @from.north
  claim result >= 0 and result * result >= (east * east + north * north) * 100 * 100
  claim result == 0 or (result - 1) * (result - 1) < (east * east + north * north) * 100 * 100
  claim result <= max_side

  diagonal((@to.east - @from.east) * 100, (@to.north - @from.north) * 100)
}

// No line between two corners is shorter than the level one, so a figure that is doesn't count.
// Going by it would leave part of the side with no fence.
pub fn Side.taped_length(self) -> Int? {
  length = (try @taped).units
  if length >= @level_length() { length } else { none }
}

// This is the length that the side is built and ordered by.
pub fn Side.length(self) -> Int {
  claim if @taped is none { result == @level_length() }
  claim if @taped is some(figure) { result == max(figure.units, @level_length()) }

  // Whatever was entered, it spans the corners.
  claim @level_length() <= result <= max_side

  @taped_length() else @level_length()
}

pub fn Perimeter.length(self) -> Int {
  spec count = @corners.size
  claim 0 <= result <= max_corners * max_side

  // It adds up the way from each corner to the next, and from the last back to the first.
  claim result
    == range_list(0, count).sum(i => @corners[i].side_to(@corners[(i + 1) % count]).length())

  @sides().sum(side => side.length())
}

// However the sides are taped, the fence goes right round. With none taped, it goes by the corners
// alone.
pub proof fn tapes_only_add(perimeter: Perimeter) {
  spec level = perimeter.sides().sum(side => side.level_length())
  claim perimeter.length() >= level
  claim if perimeter.corners.all(corner => corner.taped is none) { perimeter.length() == level }
}

// A side is split into equal bays, and each begins with a post. The first of those is at the
// corner.
pub fn Side.bays(self, spacing: Spacing) -> Int {
  // No bay is wider than the spacing, and one post fewer wouldn't do.
  claim result >= 1 and result * spacing >= @length()
  claim result == 1 or (result - 1) * spacing < @length()

  max(@length().ceil_div(spacing), 1)
}

// With a post for each bay, there are never too few to hold up the whole length at that spacing.
pub proof fn the_bays_go_round(perimeter: Perimeter, spacing: Spacing) {
  claim perimeter.sides().sum(side => side.bays(spacing)) * spacing >= perimeter.length()

  bays_add_up(perimeter.sides(), spacing)
}

proof fn bays_add_up(sides: [Side], spacing: Spacing) {
  claim sides.sum(side => side.bays(spacing)) * spacing >= sides.sum(side => side.length())

  if sides.size > 0 { bays_add_up(sides[..sides.size - 1], spacing) }
}

pub fn Side.middle(self) -> Position {
  Position { east: (@from.east + @to.east) / 2, north: (@from.north + @to.north) / 2 }
}

// Whether any point of the side is within so many meters of a place. Nothing is rounded.
pub fn Side.passes_within(self, meters: Int, place: Position) -> Bool {
  (east, north) = (@to.east - @from.east, @to.north - @from.north)
  squared_length = @from.squared_distance_to(@to)

  // These are how far the place is along the side and off it, each times the side's length.
  along = east * (place.east - @from.east) + north * (place.north - @from.north)
  off = east * (place.north - @from.north) - north * (place.east - @from.east)
  if along <= 0 { return place.squared_distance_to(@from) <= meters * meters }
  if along >= squared_length { return place.squared_distance_to(@to) <= meters * meters }
  off * off <= meters * meters * squared_length
}

fn Position.squared_distance_to(self, other: Position) -> Int {
  (other.east - @east).pow(2) + (other.north - @north).pow(2)
}

// Nobody has taped the two halves, so they begin blank.
pub fn Perimeter.split_side(edit self, index: Size) {
  spec before = old @sides()
  claim if index < before.size < max_corners {
    after = @sides()
    after.size == before.size + 1
      and after[index].taped is none
      and after[index + 1].taped is none
      and every i, side in before {
        i == index or after[if i < index { i } else { i + 1 }] == side
      }
  } else {
    self == old self
  }

  if @corners.size >= max_corners { return }
  side = @sides().get(index) else return
  middle = side.middle()
  @corners[index].taped = none
  @corners.insert(index + 1, Corner { east: middle.east, north: middle.north })
}

pub fn Position.moved(self, east: Int, north: Int) -> Position {
  Position {
    east: (@east + east).clamp(-max_coordinate, max_coordinate),
    north: (@north + north).clamp(-max_coordinate, max_coordinate),
  }
}

pub fn Perimeter.move_corner(edit self, index: Size, to: Position) {
  require index < @corners.size
  spec before = old @sides()
  claim @corners.size == before.size and every i, side in before {
    @corners[i].position() == if i == index { to } else { side.from }
  }

  // A figure belongs to the line that was taped. It stays for as long as that does, and any other
  // line is ordered by its level length.
  claim every i, side in @sides() {
    if side.from == before[i].from and side.to == before[i].to {
      side.taped == before[i].taped
    } else {
      side.taped is none and side.length() == side.level_length()
    }
  }

  if to == @corners[index].position() { return }
  @corners[@side_before(index)].taped = none
  @corners[index] = Corner(to.east, to.north)
}

// Returns the index of the side that ends at a corner.
pub fn Perimeter.side_before(self, index: Size) -> Size {
  if index == 0 { @corners.size - 1 } else { index - 1 }
}

// The corner's two sides become one, which nobody has taped.
pub fn Perimeter.remove_corner(edit self, index: Size) {
  spec before = old @sides()
  claim if index < before.size and before.size > min_corners {
    after = @sides()
    after.size == before.size - 1 and every i, side in before {
      kept = if i < index { i } else { i - 1 }
      if (i + 1) % before.size == index {
        after[kept].taped is none
      } else {
        i == index or after[kept] == side
      }
    }
  } else {
    self == old self
  }

  if @corners.size <= min_corners or index >= @corners.size { return }
  @corners[@side_before(index)].taped = none
  _ = @corners.remove(index)
}

// Returns the square meters inside the fence, or none if it runs into itself.
pub fn Perimeter.area(self) -> Int? {
  sides = @sides()
  for i, side in sides {
    // Neighbors always meet, and the last side is a neighbor of the first.
    end = if i == 0 { sides.size - 1 } else { sides.size }
    for later in i + 2..end {
      if side.meets(sides[later]) { return none }
    }
  }

  doubled = sides.sum(side => side.from.east * side.to.north - side.to.east * side.from.north)
  if doubled == 0 { none } else { doubled.abs() / 2 }
}

fn Side.meets(self, other: Side) -> Bool {
  (@separates(other) and other.separates(self))
    or @has(other.from)
    or @has(other.to)
    or other.has(@from)
    or other.has(@to)
}

fn Side.separates(self, other: Side) -> Bool { @turn_to(other.from) * @turn_to(other.to) < 0 }

fn Side.has(self, place: Position) -> Bool {
  @turn_to(place) == 0
    and min(@from.east, @to.east) <= place.east <= max(@from.east, @to.east)
    and min(@from.north, @to.north) <= place.north <= max(@from.north, @to.north)
}

// Returns 1 for a place that's left of this side's line, -1 for one that's right of it, or 0.
fn Side.turn_to(self, place: Position) -> Int {
  (east, north) = (@to.east - @from.east, @to.north - @from.north)
  (east * (place.north - @from.north) - north * (place.east - @from.east)).sign()
}
