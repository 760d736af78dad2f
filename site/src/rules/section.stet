// A cross section through the fence and the ground, measured once for all the animals that try it.
import ./fence { Fence, Level, Panel, SkirtWidth }
import ./ground { Distance, Ground, Ledge, survey_step }
import ./lengths { diagonal }

// A stretch of the fence that's all smooth sheet.
pub data Slick { bottom: Level, top: Level }

pub type Section {
  pub readonly fence: Fence,
  pub readonly ground: Ground,
  pub readonly panels: List<Panel>,
  pub readonly rock_tops: List<Ledge>,
  pub readonly skirt_edge: Distance,
  slicks: List<Slick>,
}
  // Nothing that's measured is ever from another fence, or other ground.
  claim @panels == @fence.panels()
  claim @rock_tops == rock_tops_of(@ground)
  claim @skirt_edge == skirt_edge_of(@fence, @ground)
  claim @slicks == slicks_of(@fence)

pub fn Section.new(fence: Fence, ground: Ground) -> Section {
  claim result.fence == fence and result.ground == ground

  measured(fence, ground, rock_tops_of(ground))
}

// Measuring the rocks is most of the work, so this keeps them if the ground is the same.
pub fn Section.changed_to(self, fence: Fence, ground: Ground) -> Section {
  claim result == Section(fence, ground)

  if ground == @ground { measured(fence, ground, @rock_tops) } else { Section(fence, ground) }
}

fn rock_tops_of(ground: Ground) -> List<Ledge> {
  claim result.size == ground.rocks.size
  claim every i, rock in ground.rocks { result[i] == ground.top_of(rock) }

  ground.rocks.map(rock => ground.top_of(rock))
}

fn measured(fence: Fence, ground: Ground, rock_tops: [Ledge]) -> Section {
  proved require rock_tops == rock_tops_of(ground)

  Section {
    fence,
    ground,
    panels: fence.panels(),
    rock_tops,
    skirt_edge: skirt_edge_of(fence, ground),
    slicks: slicks_of(fence),
  }
}

pub fn skirt_edge_of(fence: Fence, ground: Ground) -> Distance {
  if fence.skirt.is_fitted { distance_along(ground, fence.skirt.width) } else { 0 }
}

// Returns how far out a skirt gets when it follows the ground, which is less on a slope.
fn distance_along(ground: Ground, width: SkirtWidth) -> Distance {
  // The tunnel that's drawn from there is never longer than the one that's measured.
  claim result <= width and length_along(ground, result) <= width

  var distance = nearest_distance_along(ground, width)
  while length_along(ground, distance) > width { distance -= 1 }
  distance
}

// The length of the ground from the fence to a place in the first two meters, rounded up.
fn length_along(ground: Ground, distance: Distance) -> Int {
  require distance <= 2 * survey_step

  bend = min(distance, survey_step)
  diagonal(bend, ground.elevation(bend))
    + diagonal(distance - bend, ground.elevation(distance) - ground.elevation(bend))
}

fn nearest_distance_along(ground: Ground, length: SkirtWidth) -> Distance {
  step = F64(survey_step)
  var left = F64(length), distance = 0.0, elevation = 0
  for next in ground.survey {
    slope = step.hypot(F64(next - elevation))
    used = min(left, slope)
    distance += step * used / slope
    left -= used
    elevation = next
  }

  distance.round().to_int_clamped(0, length)
}

// Sheets that touch count as one stretch, and posts that are outside give a grip past them all.
fn slicks_of(fence: Fence) -> List<Slick> {
  claim if fence.post_side == :outside { result.is_empty() }

  // Each is all sheet, and goes on as far as the sheet does.
  claim every slick in result {
    slick.top <= fence.height
      and fence.is_all_sheet(slick.bottom, slick.top)
      and (slick.top == fence.height or fence.chosen_mesh(slick.top) != :sheet)
  }

  claim every level in 0..fence.height {
    if fence.post_side == :inside and fence.chosen_mesh(level) == :sheet {
      any slick in result { slick.bottom <= level < slick.top }
    }
  }

  if fence.post_side == :outside { return [] }
  sheets = fence.runs().filter(run => run.mesh == :sheet)
  sheets.map(run => Slick { bottom: run.bottom, top: run.top })
}

pub fn Section.lip(self) -> Ledge {
  Ledge { near: @fence.lip_distance(), far: @fence.lip_distance(), height: @fence.lip_height() }
}

// A rock can be held all the way up, from the highest ground under it, which is its level 0.
pub fn Section.rock_side(self, index: Size, level: Level) -> Ledge? {
  (rock, top) = (try @ground.rocks.get(index), try @rock_tops.get(index))
  if level > rock.height { return none }
  Ledge { ..top, height: top.height - rock.height + level }
}

// An animal can hold on to any mesh, and to the posts if they're on its side.
pub fn Section.has_grip(self, level: Level) -> Bool {
  if level > @fence.height { return false }
  level == 0 or @fence.post_side == :outside or @opening_at(level) > 0
}

// Returns the lowest level of the fence that has a grip, from `least` up.
pub fn Section.first_grip(self, least: Level) -> Level? {
  claim if result is some(first) { least <= first and @has_grip(first) }
  claim every level: Level {
    if least <= level and @has_grip(level) { result is some(first) and first <= level }
  }

  if @has_grip(least) { return least }
  @panels.first_where(panel => panel.bottom > least and panel.mesh != :sheet)?.bottom
}

// Where two bands meet, an animal can use the coarser one.
pub fn Section.opening_at(self, level: Level) -> Int {
  claim every panel in @panels {
    if panel.bottom <= level <= panel.top { panel.mesh.opening <= result }
  }

  claim result == max(
    if 0 < level <= @fence.height { @fence.chosen_mesh(level - 1).opening } else { 0 },
    if level < @fence.height { @fence.chosen_mesh(level).opening } else { 0 },
  )

  var widest = 0
  for panel in @panels {
    if panel.bottom <= level <= panel.top { widest = max(widest, panel.mesh.opening) }
  }

  widest
}

// Returns the widest stretch with no grip that a climb between two holds has to cross.
pub fn Section.widest_slick(self, from: Level, to: Level) -> Int {
  claim result >= 0
  claim every slick in @slicks { slick.crossed(from, to) <= result }
  claim result == 0 or any slick in @slicks { slick.crossed(from, to) == result }

  var widest = 0
  for slick in @slicks { widest = max(widest, slick.crossed(from, to)) }
  widest
}

pub proof fn Section.finds_all_the_sheet(self, reach: Size, from: Level, to: Level) {
  require to <= @fence.height
  claim (@widest_slick(from, to) > reach)
    == (@fence.post_side == :inside and @fence.has_sheet_over(reach, from, to))
}

fn Slick.crossed(self, from: Level, to: Level) -> Int { min(@top, to) - max(@bottom, from) }
