// Fits the perimeter and the spots into the plan, with north at the top.
import ../rules/design { Design }
import ../rules/perimeter { Perimeter, Position }
import ./geometry { Point, Room }
import ./handle_sizes { corner_room, marker_room }

pub const plan_width = 700.0
pub const plan_height = 380.0
const margin = 50.0

// A corner or a marker at the edge of the frame is still whole.
expect margin >= max(corner_room, marker_room) / 2.0

// `scale` is the plan's units to a meter, and `east` and `north` are at its middle.
pub data Frame { scale: F64, east: F64, north: F64 }

pub fn Frame.around(design: Design) -> Frame {
  places = design.perimeter.corners.map(corner => corner.position())
    + design.spots.map(spot => spot.position)
  (east, width) = middle_and_size(places.map(place => Int(place.east)))
  (north, height) = middle_and_size(places.map(place => Int(place.north)))
  scale = min((plan_width - 2.0 * margin) / width, (plan_height - 2.0 * margin) / height)
  Frame { scale, east, north }
}

fn middle_and_size(coordinates: [Int]) -> (F64, F64) {
  sorted = coordinates.sorted()
  (least, most) = (sorted[0], sorted[sorted.size - 1])
  (F64(least + most) / 2.0, F64(max(most - least, 10)))
}

pub fn Frame.place(self, position: Position) -> Point {
  Point {
    x: plan_width / 2.0 + (F64(position.east) - @east) * @scale,
    y: plan_height / 2.0 - (F64(position.north) - @north) * @scale,
  }
}

// The arrow to the north and the corners, as large as they are on a phone.
pub fn fixtures(perimeter: Perimeter, frame: Frame) -> List<Room> {
  var rooms: List<Room> = [Room { middle: Point { x: 28.0, y: 22.0 }, width: 40.0, height: 24.0 }]
  for corner in perimeter.corners {
    rooms.push(Room {
      middle: frame.place(corner.position()),
      width: corner_room,
      height: corner_room,
    })
  }

  rooms
}

pub fn is_in_plan(room: Room) -> Bool {
  room.width / 2.0 <= room.middle.x <= plan_width - room.width / 2.0
    and room.height / 2.0 <= room.middle.y <= plan_height - room.height / 2.0
}
