// Presses in and around handles that crowd each other. What each press should take is worked out
// from the shapes that Chromium has drawn.
import random
import test_tabs { BrowserTab, css, open_tab }
import ../drawing/adjusters { adjusters }
import ../drawing/geometry { Point }
import ../page_steps {
  Medium, drag_by, kept_design, open_on, open_touch_screen, pull, store_design, view_box,
}
import ../rules/design { Design, first_design }
import ../rules/examples { Preset }
import ../rules/fence { Band }
import ../rules/ground { Rock }
import ../rules/perimeter { Position }
import ../rules/samples { outline }
import ../rules/spots { add_spot }

with test_tabs

// A shape covers all that's within `inner` of its middle, and nothing beyond `outer`.
data Drawn { part: Text, middle: Point, inner: F64, outer: F64 }

fn Drawn.least_gap(self, at: Point) -> F64 { at.distance_to(@middle) - @outer }
fn Drawn.most_gap(self, at: Point) -> F64 { at.distance_to(@middle) - @inner }

// `parts` names what each match would move. A marker is a square or a diamond, and not a disc.
fn measure(tab: BrowserTab, drawing: Str, shapes: Str, parts: [Text]) -> List<Drawn> {
  (units, frame) = (view_box(tab, drawing), tab.bounding_box(css(drawing)))
  scale = units.width / frame.width
  boxes = tab.bounding_boxes(css("{drawing} {shapes}"))
  expect boxes.size == parts.size
  (inner, outer) = if shapes == ".shape" { (0.7, 1.3) } else { (1.0, 1.0) }
  List.filled_by(boxes.size, i => {
    box = boxes[i]
    x = units.x + (box.x + box.width / 2.0 - frame.x) * scale
    y = units.y + (box.y + box.height / 2.0 - frame.y) * scale
    radius = box.width / 2.0 * scale
    Drawn {
      part: parts[i],
      middle: Point { x, y },
      inner: radius * inner - 1.0,
      outer: radius * outer + 2.0,
    }
  })
}

// Returns the part that's in sight at a point, or else that's the nearest and is barely missed.
// It's none if that's too close to call.
fn meant(shapes: [Drawn], at: Point) -> Text? {
  for i, shape in shapes {
    gap = shape.most_gap(at)
    rivals = if gap < 0.0 { shapes[i + 1..] } else { shapes[..] }
    if gap < 10.0
        and rivals.all(other => other.part == shape.part or other.least_gap(at) > max(gap, 0.0)) {
      return shape.part
    }
  }

  none
}

// Returns points that are on or near the shapes, each with the part that a press there should take.
fn presses(edit dice: random.Rng, shapes: [Drawn]) -> List<(Point, Text)> {
  var found = List<(Point, Text)>()
  for shape in shapes {
    for spread in [shape.inner, shape.outer + 8.0] {
      (away, turn) = (spread * dice.float().sqrt(), dice.float() * 6.28)
      at = Point { x: shape.middle.x + away * turn.cos(), y: shape.middle.y + away * turn.sin() }
      if meant(shapes, at) is some(part) { found.push((at, part)) }
    }
  }

  expect found.size >= shapes.size
  found
}

// Drags from a point, and returns the design that this makes, which is then undone.
fn dragged(tab: BrowserTab, drawing: Str, at: Point, pointer: Str) -> Design {
  if pointer == "mouse" {
    pull(tab, drawing, from: (at.x, at.y), to: (at.x, at.y - 40.0))
    tab.pointer_up()
  } else {
    tab.finger_down(css(drawing), at.x, at.y)
    tab.finger_move(css(drawing), at.x, at.y - 40.0)
    tab.finger_up()
  }

  design = kept_design(tab)
  tab.press("ctrl+z")
  design
}

// Two corners and three spots are within a few meters of each other.
fn crowded_plan(edit dice: random.Rng) -> Design {
  var design = Design { ..first_design, fence: Preset.full_exclusion.fence() }
  design.perimeter =
    outline([(0, 0), (60, 40), (65 + dice.below(4), 38 + dice.below(5)), (140, 80)])
  for _ in 0..2 { add_spot(edit design.spots, design.perimeter) }
  design.spots[1].ground.rocks = [Rock { distance: 100, width: 50, height: 90 }]
  for edit spot in design.spots {
    spot.position = Position { east: 54 + dice.below(18), north: 44 + dice.below(6) }
  }

  design
}

test "in the plan, a press takes the corner or the spot that's under it, or else the nearest" {
  set_time_limit(240s)
  (medium, pointer) = each((Medium.wide_screen, "mouse"), (Medium.phone, "finger"))
  tab = open_touch_screen(medium)
  var dice = random.new(medium.width)
  for _ in 0..2 {
    design = crowded_plan(edit dice)
    store_design(tab, design)
    (spots, corners) =
      (design.spots.map(spot => Text(spot.name)), List.filled_by(4, i => "corner {i}"))
    shapes = measure(tab, "#plan", ".place", spots)
      + measure(tab, "#plan", ".shown .ring", spots[..1])
      + measure(tab, "#plan", ".shape", spots)
      + measure(tab, "#plan", ".knob", corners)
    for (at, part) in presses(edit dice, shapes) {
      after = dragged(tab, "#plan", at, pointer)
      var moved = List<Text>()
      for i, spot in after.spots {
        if spot != design.spots[i] { moved.push(spots[i]) }
      }

      for i, corner in after.perimeter.corners {
        if corner != design.perimeter.corners[i] { moved.push(corners[i]) }
      }

      expect (at, moved) == (at, [part])
      tab.click(css("#spots .spot-name", text: "Spot 1"))
    }
  }
}

// The bands end near the top and the hood, and the skirt and a rock are near the ground's dots.
fn crowded_section(edit dice: random.Rng) -> Design {
  var design = copy first_design
  design.fence.lower_bands = [
    Band { mesh: :fine, height: 160 + dice.below(8) },
    Band { mesh: :sheet, height: 10 + dice.below(8) },
  ]
  (design.fence.hood.overhang, design.fence.hood.rise) = (10, 5 + dice.below(8))
  (design.fence.skirt.depth, design.fence.skirt.width) = (8 + dice.below(10), 92 + dice.below(16))
  design.spots[0].ground.survey = [0, 0, 0, 0, 0]
  design.spots[0].ground.rocks = [
    Rock { distance: 180 + dice.below(20), width: 20, height: 10 + dice.below(8) },
  ]
  design
}

test "in the cross section, a press takes the dot that's under it, or else the nearest" {
  set_time_limit(240s)
  (medium, pointer) = each((Medium.wide_screen, "mouse"), (Medium.phone, "finger"))
  tab = open_touch_screen(medium)
  var dice = random.new(medium.width)
  for _ in 0..2 {
    design = crowded_section(edit dice)
    store_design(tab, design)
    dots = adjusters(design.section(0))
    shapes = measure(tab, "#section", ".knob", dots.map(adjuster => adjuster.name))
    for (at, part) in presses(edit dice, shapes) {
      after = dragged(tab, "#section", at, pointer)
      moved = dots.filter(
        adjuster => adjuster.upward.read_from(after, 0) != adjuster.upward.read_from(design, 0)
      )
      expect (at, moved.map(adjuster => adjuster.name)) == (at, [part])
    }
  }
}

test "a press that enters a figure takes the dot that was in sight, though the figure moves it" {
  tab = open_tab("/")
  tab.type("Fence height", "240")
  pull(tab, "#section", from: (17.0, -190.0), to: (17.0, -200.0))
  tab.pointer_up()
  expect tab.value("Fence height") == "250"

  tab.type("Corner D east", "280")
  pull(tab, "#plan", from: (245.0, 330.0), to: (245.0, 300.0))
  tab.pointer_up()
  expect tab.value("Corner D east") == "280" and tab.value("Corner F north") == "14"
}

test "a finger that's on a length beside a corner keeps the corner, though the length is left out" {
  tab = open_touch_screen(:phone)
  perimeter = outline([(0, 0), (0, 80), (140, 80), (22, 0)])
  store_design(tab, Design { ..first_design, perimeter })
  expect tab.is_visible("22 m")
  tab.finger_down(css("#plan"), 155.0, 362.0)
  tab.finger_move(css("#plan"), 120.0, 362.0)
  expect tab.count(css("#plan .length")) == 3
  tab.finger_move(css("#plan"), 120.0, 222.0)
  tab.finger_up()
  expect tab.value("Corner D east") == "12" and tab.value("Corner D north") == "40"
}

test "a press 30 pixels from a corner's middle misses it, and one 16 pixels from it takes it" {
  tab = open_on(:wide_screen)
  pixel = view_box(tab, "#plan").width / tab.bounding_box(css("#plan")).width
  drag_by(tab, "#plan", from: (595.0 + 30.0 * pixel, 155.0), pixels: (0.0, -30.0))
  expect tab.value("Corner D north") == "50" and tab.is_disabled("Undo")
  drag_by(tab, "#plan", from: (595.0 + 16.0 * pixel, 155.0), pixels: (0.0, -30.0))
  expect tab.value("Corner D east") == "140" and tab.value("Corner D north") == "59"
}

// The press is 26 units from corner D, which is a near miss only once the corner has grown.
test "a corner grows for a press at just the widths where it's drawn larger" {
  (width, is_grown) = each((639, true), (640, false))
  tab = open_tab("/")
  tab.resize(width, 900)
  knobs = measure(tab, "#plan", ".knob", List.filled(6, Text("a corner")))
  expect (knobs[3].inner > 14.0) == is_grown
  drag_by(tab, "#plan", from: (621.0, 155.0), pixels: (0.0, -30.0))
  expect tab.is_enabled("Undo") == is_grown
}
