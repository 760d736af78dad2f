// The changes that a planner makes to the corners. Each replaces some sides, whose tapes go too.
import ./perimeter { Perimeter, Position, Taped }

// Each has the index of its corner.
pub type CornerChange = add_after(Size) | remove(Size) | move(Size, to: Position)

pub fn CornerChange.apply(self, edit perimeter: Perimeter) {
  match self {
    :add_after(corner) => perimeter.split_side(corner)
    :remove(corner) => perimeter.remove_corner(corner)
    :move(corner, to) => perimeter.move_corner(corner, to)
  }
}

// Returns each side that loses its tape, by its index from before the change, with that figure.
// It's for a change that has altered the perimeter.
pub fn CornerChange.cleared_tapes(self, before: Perimeter) -> List<(Size, Taped)> {
  replaced: List<Size> = match self {
    :add_after(corner) => [corner]
    :remove(corner) | :move(corner, _) => [before.side_before(corner), corner]
  }

  replaced.filter_map(side => (side, try before.corners[side].taped))
}
