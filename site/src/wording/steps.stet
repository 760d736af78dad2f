// Puts a move into words, with what it takes beside what the animal can do.
import ../rules/animals { Abilities, Effort }
import ../rules/moves { Move, Place }
import ../rules/section { Section }

// `percent` is how much of the animal's ability the move uses.
pub data Gauge { label: Text, percent: Int }
pub data Step { sentence: Text, gauges: List<Gauge> }

pub fn describe(section: Section, abilities: Abilities, move: Move) -> Step {
  effort = move.effort(section) else panic("each move of a route can be made")
  Step { sentence: sentence(section, move), gauges: gauges(effort, abilities) }
}

fn sentence(section: Section, move: Move) -> Text {
  (from, to) = (place_name(section, move.from), place_name(section, move.to))
  grip = if section.fence.post_side == :outside { "a post" } else { "the fence" }
  match (move.kind, move.from, move.to) {
    (:jump, _, _) => "Jumps from {from} to {to}"
    (:climb, :hold(_, start), :climbed(_, end)) if end < start => "Lets itself down to {to}"
    (:climb, _, :climbed(:fence, level)) => "Climbs {grip} to {level} cm"
    (:climb, _, :climbed(:rock(index), level)) => "Climbs rock {index + 1} to {level} cm"
    (:climb, _, _) => "Climbs {to}"
    (:reach, :ground(0) | :rock(_) | :hold(_, _) | :climbed(_, _), :inside(_)) =>
      "Pulls itself onto {to}"
    (:reach, _, _) => "Reaches from {from} to {to}"
    (:dig, _, :inside(_)) => "Digs under the foot of the fence"
    (:dig, _, _) => "Digs down to {to}"
    (:tunnel, _, _) => "Tunnels along under the skirt"
    (:squeeze, :hold(_, level) | :climbed(_, level), _) => "Squeezes through the mesh at {level} cm"
    (:squeeze, :against_skirt, _) => "Squeezes through the skirt"
    (:squeeze, _, _) => "Squeezes through the mesh at ground level"
  }
}

fn place_name(section: Section, place: Place) -> Text {
  match place {
    :ground(0) => "the foot of the fence"
    :ground(at) => "the ground {at} cm out"
    :rock(index) => "rock {index + 1}"
    :hold(:fence, level) | :climbed(:fence, level) => "the fence at {level} cm"
    :hold(:rock(index), level) | :climbed(:rock(index), level) => "rock {index + 1} at {level} cm"
    :against_skirt => "the skirt"
    :skirt_edge => "the skirt's outer edge"
    :inside(:over) if section.fence.hood.is_fitted => "the hood's lip"
    :inside(:over) => "the top of the fence"
    :inside(_) => "the inside"
  }
}

fn gauges(effort: Effort, abilities: Abilities) -> List<Gauge> {
  match effort {
    :jump(up, across) => [
      gauge(up, abilities.jump_up, "up"),
      gauge(across, abilities.jump_across, "across"),
    ]
    :climb(height, 0) => [gauge(height, abilities.climb, "climbed")]
    :climb(height, smooth) => [
      gauge(height, abilities.climb, "climbed"),
      gauge(smooth, abilities.reach, "past sheet"),
    ]
    :reach(distance) => [gauge(distance, abilities.reach, "reach")]
    :dig(depth) => [gauge(depth, abilities.dig, "deep")]
    :tunnel(length) => [gauge(length, abilities.tunnel, "long")]
    :squeeze(opening) => [
      Gauge {
        label: "Needs {abilities.squeeze} mm, has {opening}",
        percent: percent(abilities.squeeze, opening),
      },
    ]
  }
}

fn gauge(used: Int, limit: Int, what: Str) -> Gauge {
  Gauge { label: "{used} of {limit} cm {what}", percent: percent(used, limit) }
}

fn percent(part: Int, whole: Int) -> Int {
  if whole == 0 { 0 } else { part * 100 / whole }
}
