// Finds each label in the cross section a place where it can be read. The sizes allow for a phone,
// where the print is largest.
import ../rules/fence { max_height }
import ../rules/ground { survey_count, survey_step }
import ../rules/section { Section }
import ./adjusters { adjusters }
import ./geometry { Point, Room }
import ./handle_sizes { adjuster_room }
import ./scene { heading_bottom, point, scene_bottom, scene_left }
import ./trail { along }

const name_height = 18
const above_nest = 46

pub data Label { text: Text, room: Room }

// Returns the levels of the bands' names from the ground up, and then that of the hood's.
pub fn name_levels(section: Section) -> List<Int> {
  var levels = section.panels.map(panel => Int(panel.bottom + panel.top) / 2)
  levels.push(section.fence.lip_height() + 8)
  var least = above_nest
  for edit level in levels {
    level = max(level, least)
    least = level + name_height
  }

  levels
}

// Returns the marks of height and distance, and the rocks' names.
pub fn landmarks(section: Section) -> List<Label> {
  var wanted = List<Label>()
  for meters in 1..=max_height / 100 {
    wanted.push(label("{meters} m", point(-scene_left - 18, meters * 100), width: 30.0))
  }

  for meters in 1..=survey_count {
    wanted.push(label("{meters} m", point(meters * survey_step, 14 - scene_bottom), width: 30.0))
  }

  // The name of a rock that's against the fence keeps to this side of the posts.
  for index, top in section.rock_tops {
    at = point(max((top.near + top.far) / 2, 42), top.height + 17)
    wanted.push(label("Rock {index + 1}", at, width: 60.0))
  }

  var taken = fixtures(section)
  for edit each in wanted { each.room = settle(each.room, edit taken) }
  wanted
}

fn label(text: Str, middle: Point, width: F64) -> Label {
  Label { text, room: Room { middle, width, height: 22.0 } }
}

// Returns the middle of each move's number, given the moves' lines.
pub fn step_points(section: Section, lines: [List<Point>]) -> List<Point> {
  var taken = fixtures(section) + landmarks(section).map(each => each.room)
  var points = List<Point>()
  for line in lines {
    points.push(settle(Room { middle: beside(line), width: 18.0, height: 18.0 }, edit taken).middle)
  }

  points
}

// A number goes to one side of its line, so that it doesn't hide a short move.
fn beside(line: [Point]) -> Point {
  (start, middle, end) = (line[0], along(line, 0.5), line[line.size - 1])
  (dx, dy) = if start.x == end.x {
    (-15.0, 0.0)
  } else if end.x > 0.0 {
    (26.0, -12.0)
  } else {
    (-3.0, 15.0)
  }

  Point { x: middle.x + dx, y: middle.y + dy }
}

// The adjusters and the hood, which no label may cross.
fn fixtures(section: Section) -> List<Room> {
  var rooms = adjusters(section)
    .map(adjuster => Room { middle: adjuster.at, width: adjuster_room, height: adjuster_room })
  fence = section.fence
  if fence.hood.is_fitted {
    middle = point(0, fence.height).part_way(point(fence.lip_distance(), fence.lip_height()), 0.5)
    rooms.push(Room {
      middle,
      width: F64(fence.hood.overhang + 5),
      height: F64(fence.hood.rise + 5),
    })
  }

  rooms
}

// Returns the nearest room above or below the wanted one that's free, and takes it.
fn settle(wanted: Room, edit taken: List<Room>) -> Room {
  var choices: List<Room> = [wanted]
  for other in taken {
    clear = (other.height + wanted.height) / 2.0 + 1.0
    for y in [other.middle.y - clear, other.middle.y + clear] {
      choices.push(Room { ..wanted, middle: Point { ..wanted.middle, y } })
    }
  }

  choices.sort_by(room => (room.middle.y - wanted.middle.y).abs())
  free =
    choices.first_where(room => is_in_scene(room) and not taken.any(other => room.overlaps(other)))
  room = free else panic("the drawing is taller than all that can be stacked in it")
  taken.push(room)
  room
}

fn is_in_scene(room: Room) -> Bool {
  F64(heading_bottom) <= room.middle.y - room.height / 2.0
    and room.middle.y + room.height / 2.0 <= F64(scene_bottom)
}
