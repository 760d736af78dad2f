// Puts what's known of a spot into words.
import ../rules/animals { Species }
import ../rules/ground { survey_count }
import ../rules/spots { Spot }

pub fn intruder_names(intruders: [Species]) -> Text {
  if intruders.is_empty() { return "Nothing" }
  intruders.map(species => Text(species.plural)).join(", ")
}

// Returns a line for the position, the slope and each rock.
pub fn spot_figures(spot: Spot) -> List<Text> {
  slope = spot.ground.survey.map(elevation => "{elevation}").join(", ")
  var lines: List<Text> = [
    "{spot.position.east} m east, {spot.position.north} m north",
    "Ground at 1 to {survey_count} m out: {slope} cm",
  ]

  for index, rock in spot.ground.rocks {
    lines.push(
      "Rock {index + 1}: {rock.distance} cm out, {rock.width} cm wide, {rock.height} cm high"
    )
  }

  if spot.ground.rocks.is_empty() { lines.push("No rocks") }
  lines
}
