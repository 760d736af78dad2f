// Puts the perimeter's sides and their tapes into words.
import ../rules/perimeter { Perimeter, Side, corner_name }
import ./amounts { meters }

pub fn side_names(sides: [Size], perimeter: Perimeter) -> Text {
  count = perimeter.corners.size
  sides.map(index => "{corner_name(index)}–{corner_name((index + 1) % count)}").join(", ")
}

pub fn length_label(side: Side) -> Text {
  if side.taped_length() is some(length) { "{meters(length)} taped" } else { meters(side.length()) }
}

// Returns what to say once this corner has moved, or none if neither of its sides is taped.
pub fn move_notice(corner: Size, perimeter: Perimeter) -> Text? {
  cleared = [perimeter.side_before(corner), corner].filter_map(side => {
    figure = try perimeter.corners[side].taped
    "{side_names([side], perimeter)}'s {meters(figure.units)}"
  })

  if cleared.is_empty() { return none }
  "Cleared {cleared.join(" and ")}, taped before corner {corner_name(corner)} moved."
}
