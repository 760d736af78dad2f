// Puts what's known of a spot into words.
import ../rules/animals { Species }
import ../rules/ground { survey_count }
import ../rules/perimeter { Perimeter, corner_name }
import ../rules/spots { Spot }
import ./order { meters }

pub fn side_names(sides: [Size], perimeter: Perimeter) -> Text {
  count = perimeter.corners.size
  sides.map(index => "{corner_name(index)}–{corner_name((index + 1) % count)}").join(", ")
}

// Returns what to say once this corner has moved, or none if neither of its sides is taped.
pub fn move_notice(corner: Size, perimeter: Perimeter) -> Text? {
  cleared = [perimeter.side_before(corner), corner].filter_map(side => {
    figure = try perimeter.corners[side].taped
    "{side_names([side], perimeter)}'s {meters(figure.units)}"
  })

  if cleared.is_empty() { return none }
  "Cleared {cleared.join(" and ")}, taped before corner {corner_name(corner)} moved."
}

pub fn intruder_names(intruders: [Species]) -> Text {
  if intruders.is_empty() { return "Nothing" }
  intruders.map(species => Text(species.plural)).join(", ")
}

// Returns a line for the position, the slope and each rock.
pub fn spot_figures(spot: Spot) -> List<Text> {
  slope = spot.ground.survey.map(elevation => "{elevation}").join(", ")
  var lines: List<Text> = [
    "{spot.position.east} m east, {spot.position.north} m north",
    "Ground at 1 to {survey_count} m out: {slope} cm",
  ]

  for index, rock in spot.ground.rocks {
    lines.push(
      "Rock {index + 1}: {rock.distance} cm out, {rock.width} cm wide, {rock.height} cm high"
    )
  }

  if spot.ground.rocks.is_empty() { lines.push("No rocks") }
  lines
}
