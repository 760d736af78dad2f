import ./samples { outline }

const triangle = outline([(0, 0), (30, 0), (30, 40)])

test "the last side closes the loop" {
  expect triangle.sides().map(side => side.length()) == [3000, 4000, 5000]
  expect triangle.length() == 12_000
  expect triangle.area() == 600
}

test "a side that doesn't divide evenly gets one more bay" {
  expect triangle.sides().map(side => side.bays(300)) == [10, 14, 17]
}

test "a corner is added halfway along a side, and the last three stay" {
  var plot = copy triangle
  plot.split_side(2)
  expect plot == outline([(0, 0), (30, 0), (30, 40), (15, 20)]) and plot.area() == 600
  plot.remove_corner(3)
  plot.remove_corner(0)
  expect plot == triangle
}

test "a fence that runs into itself has no area" {
  expect outline([(0, 0), (30, 20), (30, 0), (0, 50)]).area() is none
  expect outline([(0, 0), (30, 0), (30, 30), (10, 0), (0, 30)]).area() is none
  expect outline([(0, 0), (10, 0), (20, 0)]).area() is none
  expect outline([(0, 0), (30, 0), (30, 30), (10, 10), (0, 30)]).area() == 600
}
