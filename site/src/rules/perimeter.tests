import ./samples { outline, with_tapes }

const triangle = outline([(0, 0), (30, 0), (30, 40)])

test "the last side closes the loop" {
  expect triangle.sides().map(side => side.length()) == [3000, 4000, 5000]
  expect triangle.length() == 12_000
  expect triangle.area() == 600
}

test "a side that doesn't divide evenly gets one more bay" {
  expect triangle.sides().map(side => side.bays(300)) == [10, 14, 17]
}

test "a corner is added halfway along a side, and the last three stay" {
  var perimeter = copy triangle
  perimeter.split_side(2)
  expect perimeter == outline([(0, 0), (30, 0), (30, 40), (15, 20)]) and perimeter.area() == 600
  perimeter.remove_corner(3)
  perimeter.remove_corner(0)
  expect perimeter == triangle
}

test "a fence that runs into itself has no area" {
  expect outline([(0, 0), (30, 20), (30, 0), (0, 50)]).area() is none
  expect outline([(0, 0), (30, 0), (30, 30), (10, 0), (0, 30)]).area() is none
  expect outline([(0, 0), (10, 0), (20, 0)]).area() is none
  expect outline([(0, 0), (30, 0), (30, 30), (10, 10), (0, 30)]).area() == 600
}

test "a taped side goes by its figure, and the area by the corners" {
  perimeter = with_tapes(triangle, [30.01, none, 30_000])
  expect perimeter.sides().map(side => side.length()) == [3001, 4000, 3_000_000]
  expect perimeter.sides().map(side => side.bays(300)) == [11, 14, 10_000]
  expect perimeter.length() == 3_007_001 and perimeter.area() == 600
}

test "a figure that's shorter than the level doesn't count, and goes when its corner moves" {
  var perimeter = with_tapes(triangle, [29.99, 40, 0])
  expect perimeter.sides().map(side => side.taped_length()) == [none, 4000, none]
  expect perimeter.length() == 12_000
  perimeter.move_corner(1, to: Position { east: 29, north: 0 })
  expect perimeter.sides().map(side => side.taped) == [none, none, 0]
}

const taped_square = with_tapes(outline([(0, 0), (0, 9), (9, 9), (9, 0)]), [11, 12, 13, 14])

test "adding a corner clears only the side that it's on" {
  var perimeter = copy taped_square
  perimeter.split_side(1)
  expect perimeter.sides().map(side => side.taped) == [11, none, none, 13, 14]
  perimeter.split_side(4)
  expect perimeter.sides().map(side => side.taped) == [11, none, none, 13, none, none]
}

fn tapes_without(corner: Size) -> List<Taped?> {
  var perimeter = copy taped_square
  perimeter.remove_corner(corner)
  perimeter.sides().map(side => side.taped)
}

test "removing a corner clears only its own two sides" {
  expect tapes_without(0) == [12, 13, none]
  expect tapes_without(1) == [none, 13, 14]
  expect tapes_without(3) == [11, 12, none]
}
