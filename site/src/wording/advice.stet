// Puts a fix into words, with what it does to the cost.
import ../rules/design { Design }
import ../rules/fence { Skirt }
import ../rules/fixes { Fix }
import ../rules/warnings { Warning }
import ./amounts { dollars }

pub fn fix_label(fix: Fix, design: Design) -> Text {
  match fix {
    :raise(height) => "Raise the fence to {height} cm"
    :hood(overhang) if design.fence.hood.is_fitted => "Widen the hood to {overhang} cm"
    :hood(overhang) => "Fit a hood of {overhang} cm"
    :raise_with_hood(height, overhang) => "Build {height} cm high, with a hood of {overhang} cm"
    :finer_mesh(mesh) => "Swap coarse bands for {mesh.label.lower_ascii()}"
    :skirt(skirt) => skirt_label(design.fence.skirt, skirt)
    :posts_inside => "Move the posts inside"
    :clear_rock(index) => "Clear away rock {index + 1}"
    :level_ground => "Level the ground"
  }
}

fn skirt_label(now: Skirt, next: Skirt) -> Text {
  if not now.is_fitted or now.mesh != next.mesh {
    "Lay a skirt of {next.mesh.label.lower_ascii()}, {next.depth} cm down and {next.width} out"
  } else if now.width != next.width {
    "Widen the skirt to {next.width} cm"
  } else {
    "Bury the skirt {next.depth} cm down"
  }
}

pub fn cost_change(fix: Fix, design: Design, shown: Size) -> Text {
  extra = fix.applied_to(design, shown).cost() - design.cost()
  if extra > 0 {
    "Adds {dollars(extra)}"
  } else if extra < 0 {
    "Saves {dollars(-extra)}"
  } else {
    "The materials cost the same"
  }
}

pub fn warning_text(warning: Warning, design: Design) -> Text {
  attempt = warning.attempt
  place = if design.spots.size == 1 { "" } else { " at {spot_names(warning.spots, design)}" }
  "But it lets the {attempt.age.name} {attempt.species.name} {attempt.way.name}{place}"
}

pub fn spot_names(spots: [Size], design: Design) -> Text {
  spots.map(spot => Text(design.spots[spot].name)).join(", ")
}
