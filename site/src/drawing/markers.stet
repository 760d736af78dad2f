// Finds each spot's marker a place in the plan where it can be seen and pressed. Spots may share a
// position with each other or a corner. The sizes allow for a phone, where the print is largest.
import ../rules/perimeter { Perimeter }
import ../rules/spots { Spot }
import ./frame { Frame, label_height, label_width, plan_height, plan_width }
import ./labels { Plot }
import ./scene { Point }

const marker_size = 42.0
const corner_size = 38.0

// A marker stands up to this many of its own widths from its spot.
const most_steps = 4

// Returns how far each marker is from its spot, which is not at all if there's room there.
pub fn marker_offsets(spots: [Spot], perimeter: Perimeter, frame: Frame) -> List<Point> {
  choices = nearest_first()
  var taken = fixtures(perimeter, frame), offsets = List<Point>()
  for spot in spots {
    at = frame.place(spot.position)
    in_view = choices.filter(offset => is_in_view(marker_at(at, offset)))
    best = in_view.min_by(offset => taken.count(other => other.overlaps(marker_at(at, offset))))
      else panic("the frame has a margin round every spot")
    taken.push(marker_at(at, best))
    offsets.push(best)
  }

  offsets
}

fn nearest_first() -> List<Point> {
  var offsets = List<Point>()
  for down in -most_steps..=most_steps {
    for right in -most_steps..=most_steps {
      offsets.push(Point {
        x: F64(right) * (marker_size + 1.0),
        y: F64(down) * (marker_size + 1.0),
      })
    }
  }

  offsets.sorted_by(offset => offset.x.hypot(offset.y))
}

fn marker_at(at: Point, offset: Point) -> Plot {
  middle = Point { x: at.x + offset.x, y: at.y + offset.y }
  Plot { middle, width: marker_size, height: marker_size }
}

fn is_in_view(plot: Plot) -> Bool {
  half = marker_size / 2.0
  half <= plot.middle.x <= plan_width - half and half <= plot.middle.y <= plan_height - half
}

// The arrow to the north, the corners and the sides' lengths.
fn fixtures(perimeter: Perimeter, frame: Frame) -> List<Plot> {
  var plots: List<Plot> = [Plot { middle: Point { x: 28.0, y: 22.0 }, width: 40.0, height: 24.0 }]
  for side in perimeter.sides() {
    plots.push(Plot { middle: frame.place(side.from), width: corner_size, height: corner_size })
    if frame.place_length(side) is some(baseline) {
      plots.push(Plot {
        middle: Point { ..baseline, y: baseline.y - 7.0 },
        width: label_width(side),
        height: label_height,
      })
    }
  }

  plots
}
