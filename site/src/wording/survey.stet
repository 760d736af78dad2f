// Puts what's known of a spot into words.
import ../rules/animals { Species }
import ../rules/perimeter { Perimeter, corner_name }

pub fn side_names(sides: [Size], perimeter: Perimeter) -> Text {
  count = perimeter.corners.size
  sides.map(index => "{corner_name(index)}–{corner_name((index + 1) % count)}").join(", ")
}

pub fn intruder_names(intruders: [Species]) -> Text {
  if intruders.is_empty() { return "Nothing" }
  intruders.map(species => Text(species.plural)).join(", ")
}
