// Puts the perimeter's sides and their tapes into words.
import ../rules/corner_changes { CornerChange }
import ../rules/perimeter { Perimeter, Side, corner_name }
import ./amounts { meters }

pub fn side_names(sides: [Size], perimeter: Perimeter) -> Text {
  count = perimeter.corners.size
  sides.map(index => "{corner_name(index)}–{corner_name((index + 1) % count)}").join(", ")
}

pub fn length_label(side: Side) -> Text {
  if side.taped_length() is some(length) { "{meters(length)} taped" } else { meters(side.length()) }
}

// One whose duration is 0 stays until it's dismissed.
pub data Notice { text: Text, duration: Duration }

// Returns what to say of a change that has been made, or none if it cleared no tape.
pub fn cleared_tapes_notice(change: CornerChange, before: Perimeter) -> Notice? {
  cleared = change.cleared_tapes(before)
  if cleared.is_empty() { return none }
  match change {
    :add_after(_) | :remove(_) => {
      names = side_names(cleared.map(((side, _)) => side), before)
      text = "The taped length is cleared from what was {names}. Undo brings it back."
      Notice { text, duration: 5s }
    }

    // The sides are still there, so this stays while their figures are entered again.
    :move(corner, _) => {
      figures =
        cleared.map(((side, figure)) => "{side_names([side], before)}'s {meters(figure.units)}")
      text = "Cleared {figures.join(" and ")}, taped before corner {corner_name(corner)} moved."
      Notice { text, duration: 0s }
    }
  }
}
