import ./samples { outline, with_tapes }

// No two figures are the same, so each stands for its side.
const square = with_tapes(outline([(0, 0), (0, 9), (9, 9), (9, 0)]), [11, 12, none, 14])

fn figures(perimeter: Perimeter) -> List<Taped> {
  perimeter.corners.filter_map(corner => corner.taped)
}

test "a change names just the tapes that it clears, each with its own side" {
  corner = each(0, 1, 2, 3)
  to = Position { east: 4, north: 4 }
  change = each(CornerChange.add_after(corner), :remove(corner), :move(corner, to))
  var after = copy square
  change.apply(edit after)
  lost = figures(square).filter(figure => not figures(after).has(figure))
  named = change.cleared_tapes(square)
  expect named.map(((_, figure)) => figure).sorted() == lost
  expect named.all(((side, figure)) => square.sides()[side].taped == figure)
}
