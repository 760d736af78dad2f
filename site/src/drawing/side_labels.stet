// Finds each side's length a place in the plan where it can be read, and can't be taken for another
// side's. The sizes allow for a phone, where the print is largest.
import ../rules/perimeter { Perimeter }
import ../wording/sides { length_label }
import ./frame { Frame, fixtures, is_in_plan }
import ./geometry { Point, Room }
import ./handle_sizes { corner_room, spot_dot_room }

const line_height = 24.0

// A side that's drawn no longer than this has no label.
const too_short = 70.0

// One that's upright reads from the bottom up.
pub data SideLabel { text: Text, room: Room, is_upright: Bool }

data Line { from: Point, to: Point }

// `dots` are where the spots are. A side that has no room for its length is left out.
pub fn side_labels(
  perimeter: Perimeter,
  frame: Frame,
  dots: [Point],
  markers: [Room] = [],
) -> List<SideLabel> {
  sides = perimeter.sides()
  lines = sides.map(side => Line { from: frame.place(side.from), to: frame.place(side.to) })
  is_clockwise = lines.sum(line => line.from.x * line.to.y - line.to.x * line.from.y) > 0.0
  var taken = fixtures(perimeter, frame)
    + markers
    + dots.map(middle => Room { middle, width: spot_dot_room, height: spot_dot_room })
  var placed = List<SideLabel>()
  for index, line in lines {
    if line.length() <= too_short { continue }
    others = lines[..index] + lines[index + 1..]
    label = choices(length_label(sides[index]), line, is_clockwise).first_where(
      choice => is_in_plan(choice.room)
        and not taken.any(other => other.overlaps(choice.room))
        and is_nearest(choice.room, line, others)
    ) else continue
    taken.push(label.room)
    placed.push(label)
  }

  placed
}

// The best is level, outside the fence, and close to the side's middle. The margin is too narrow
// for most lengths, unless they're upright.
fn choices(text: Str, line: Line, is_clockwise: Bool) -> List<SideLabel> {
  length = line.length()
  left = Point { x: (line.to.y - line.from.y) / length, y: (line.from.x - line.to.x) / length }
  var found = List<SideLabel>()
  for is_upright in [false, true] {
    (width, height) = if is_upright {
      (line_height, width_of(text))
    } else {
      (width_of(text), line_height)
    }

    depth = (left.x.abs() * width + left.y.abs() * height) / 2.0
    for hand in if is_clockwise { [1.0, -1.0] } else { [-1.0, 1.0] } {
      for share in [0.5, 0.35, 0.65, 0.2, 0.8] {
        foot = line.from.part_way(line.to, share)

        // The first gap clears a spot's dot, and the second a corner.
        for gap in [spot_dot_room / 2.0 + 1.5, corner_room / 2.0 + 2.0] {
          away = hand * (depth + gap)
          middle = Point { x: foot.x + left.x * away, y: foot.y + left.y * away }
          found.push(SideLabel { text, room: Room { middle, width, height }, is_upright })
        }
      }
    }
  }

  found
}

// This allows for a font as wide as Verdana or DejaVu Sans.
fn width_of(text: Str) -> F64 {
  text.bytes.sum(letter => match letter {
    '.' | ' ' | 't' => 7.0
    'm' => 19.0
    else => 12.1
  })
}

// It has to be so of the label's middle, and at each size that its print may have. At the very
// largest it may reach past a corner, and so tie with the next side.
fn is_nearest(room: Room, own: Line, others: [Line]) -> Bool {
  [0.0, 0.55, 0.7, 0.85, 1.0].all(size => {
    print = Room { ..room, width: room.width * size, height: room.height * size }
    least = own.gap_to(print) + if size < 1.0 { 1.0 } else { -0.01 }
    others.all(other => other.gap_to(print) > least)
  })
}

fn Line.length(self) -> F64 { @from.distance_to(@to) }

// It's 0 if the line runs into the room.
fn Line.gap_to(self, room: Room) -> F64 {
  (x, y) = (room.middle.x, room.middle.y)
  (across, down) = (room.width / 2.0, room.height / 2.0)
  corners = [
    Point { x: x - across, y: y - down },
    Point { x: x + across, y: y - down },
    Point { x: x + across, y: y + down },
    Point { x: x - across, y: y + down },
  ]

  bounds = Room {
    middle: @from.part_way(@to, 0.5),
    width: (@to.x - @from.x).abs(),
    height: (@to.y - @from.y).abs(),
  }

  if bounds.overlaps(room) and 0 < corners.count(corner => @has_on_left(corner)) < 4 { return 0.0 }
  var least = min(room.gap_to(@from), room.gap_to(@to))
  for corner in corners { least = min(least, corner.distance_to(@nearest_to(corner))) }
  least
}

fn Line.has_on_left(self, point: Point) -> Bool {
  (@to.y - @from.y) * (point.x - @from.x) > (@to.x - @from.x) * (point.y - @from.y)
}

fn Line.nearest_to(self, point: Point) -> Point {
  if @from == @to { return @from }
  along = (point.x - @from.x) * (@to.x - @from.x) + (point.y - @from.y) * (@to.y - @from.y)
  @from.part_way(@to, (along / (@length() * @length())).clamp(0.0, 1.0))
}
