// Finds each spot's marker a place in the plan where it can be seen and pressed. Spots may share a
// position with each other or a corner.
import ../rules/perimeter { Perimeter }
import ../rules/spots { Spot }
import ./frame { Frame, fixtures, is_in_plan }
import ./geometry { Point, Room }
import ./handle_sizes { marker_room }
import ./side_labels { side_labels }

// A marker stands up to this many of its own widths from its spot.
const most_steps = 4

// Returns how far each marker is from its spot, which is not at all if there's room there.
pub fn marker_offsets(spots: [Spot], perimeter: Perimeter, frame: Frame) -> List<Point> {
  choices = nearest_first()
  dots = spots.map(spot => frame.place(spot.position))
  lengths = side_labels(perimeter, frame, dots).map(label => label.room)
  var taken = fixtures(perimeter, frame) + lengths, offsets = List<Point>()
  for at in dots {
    in_view = choices.filter(offset => is_in_plan(marker_at(at, offset)))
    best = in_view.min_by(offset => taken.count(other => other.overlaps(marker_at(at, offset))))
      else panic("the frame has a margin round every spot")
    taken.push(marker_at(at, best))
    offsets.push(best)
  }

  offsets
}

fn nearest_first() -> List<Point> {
  var offsets = List<Point>()
  for down in -most_steps..=most_steps {
    for right in -most_steps..=most_steps {
      offsets.push(Point {
        x: F64(right) * (marker_room + 1.0),
        y: F64(down) * (marker_room + 1.0),
      })
    }
  }

  offsets.sorted_by(offset => offset.x.hypot(offset.y))
}

pub fn marker_at(at: Point, offset: Point) -> Room {
  middle = Point { x: at.x + offset.x, y: at.y + offset.y }
  Room { middle, width: marker_room, height: marker_room }
}
