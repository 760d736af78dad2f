import test_tabs { css, open_tab }
import ../page_steps {
  drag_by, enter, is_inside, kept_design, open_design, open_on, open_touch_screen, pull, shown_spot,
  spot_rows, store_design, tape, total,
}
import ../rules/design { Design, first_design }
import ../rules/examples { Preset }
import ../rules/perimeter { Position, Taped }
import ../rules/samples { three_spots, with_rocky_spot }
import ../rules/spots { add_spot }

with test_tabs

fn marker_of(name: Str) -> Text { "#plan [data-tip^='What gets in at {name}:'] .marker" }

test "a marker shows by its shape whether anything gets in, and pressing it shows its spot" {
  sound = Design { ..first_design, fence: Preset.full_exclusion.fence() }
  tab = open_design(with_rocky_spot(sound, (100, 50, 90)))
  expect tab.count(css(".tick")) == 1 and tab.count(css("{marker_of("Spot 1")} .tick")) == 1
  expect tab.count(css(".alarm")) == 1 and tab.count(css("{marker_of("Spot 2")} .alarm")) == 1

  tab.click(css(marker_of("Spot 2")))
  expect shown_spot(tab) == "Spot 2" and tab.is_disabled("Undo")
  expect tab.count(css(".marker.shown")) == 1 and tab.count(css("{marker_of("Spot 2")}.shown")) == 1
}

// There are 3.5 units to a meter.
test "a spot is dragged in whole meters, by its marker or its dot, as one step" {
  tab = open_tab("/")
  if each("marker", "dot") == "dot" {
    pull(tab, "#plan", from: (157.5, 155.0), to: (385.0, 347.5))
  } else {
    (marker, frame) = (tab.bounding_box(css(".marker")), tab.bounding_box(css("#plan")))
    scale = 700.0 / frame.width
    x = (marker.x + marker.width / 2.0 - frame.x) * scale
    y = (marker.y + marker.height / 2.0 - frame.y) * scale
    pull(tab, "#plan", from: (x, y), to: (x + 227.5, y + 192.5))
  }

  expect spot_rows(tab) == ["Spot 1: E–F: Rats, Cats, Rabbits"]
  tab.pointer_up()
  var wanted = copy first_design
  wanted.spots[0].position = Position { east: 80, north: -5 }
  expect kept_design(tab) == wanted
  tab.click("Undo")
  expect kept_design(tab) == first_design and tab.is_disabled("Undo")
}

test "a corner that's added on a spot can be dragged away, and leaves the spot" {
  tab = open_tab("/")
  tab.click("Add a corner after A")
  pull(tab, "#plan", from: (157.5, 155.0), to: (122.5, 155.0))
  tab.pointer_up()
  expect tab.value("Corner B east") == "5" and kept_design(tab).spots == first_design.spots
}

test "a spot's dot that's beside a corner is dragged by itself, and so is the corner" {
  tab = open_on(:wide_screen)
  tab.click("Ground")
  enter(tab, "Spot east", "3")
  enter(tab, "Spot north", "34")
  placed = kept_design(tab)
  drag_by(tab, "#plan", from: (115.5, 211.0), pixels: (30.0, -40.0))
  expect kept_design(tab).perimeter == placed.perimeter and total(tab) == "$28,218.00"
  expect tab.value("Spot east") == "12" and tab.value("Spot north") == "46"

  tab.click("Undo")
  drag_by(tab, "#plan", from: (105.0, 225.0), pixels: (30.0, -40.0))
  expect kept_design(tab).spots == placed.spots
  expect tab.value("Corner A east") == "9" and tab.value("Corner A north") == "42"
}

test "a figure that's left by pressing a marker goes to the spot that was shown" {
  tab = open_touch_screen()
  store_design(tab, three_spots())
  tab.click("Ground")
  tab.type("Rock 1 height", "70")
  marker = css(marker_of("Spot 2"))
  if each("mouse", "finger") == "mouse" { tab.click(marker) } else { tab.tap(marker) }
  expect shown_spot(tab) == "Spot 2"
  expect kept_design(tab).spots.map(spot => spot.ground.rocks.first()?.height) == [70, 90, none]
}

test "20 markers are in sight and clear of each other, even at one place or far off the line" {
  set_time_limit(120s)
  var design = copy first_design
  for _ in 1..20 { add_spot(edit design.spots, design.perimeter) }
  tab = open_tab("/")
  tab.resize(each(390, 1280), 800)
  for last in [Position { east: 0, north: 30 }, Position { east: 9999, north: -9999 }] {
    design.spots[19].position = last
    store_design(tab, design)
    frame = tab.bounding_box(css("#plan"))
    markers = tab.bounding_boxes(css("#plan .shape"))
    others = tab.bounding_boxes(css("#plan :is(.knob, text)"))
    expect markers.size == 20
    for i, box in markers {
      expect is_inside(box, frame) and not (markers[..i] + others).any(other => box.overlaps(other))
    }
  }
}

test "a taped side is labeled so, on paper too, and keeps its shape" {
  tab = open_tab("/")
  shape = tab.attribute(css("#plan polygon"), "points")
  tape(tab, [("A–B", "58.4"), ("E–F", "79.99")])
  tab.set_printing(each(false, true))
  expect tab.texts(css("#plan > text"))[1..]
    == ["58.4 m taped", "65.77 m", "54.09 m", "53.86 m", "80 m", "50 m"]
  expect tab.attribute(css("#plan polygon"), "points") == shape
  expect tab.attribute(css("#plan > :nth-child(1 of .posts)"), "pathLength") == "20"
}

test "a printout numbers the list's rows from 1, and each marker by its row" {
  tab = open_tab("/")
  enter(tab, "Taped A–B", "58.4")
  for button in ["Add a spot", "Add a spot", "Remove Spot 1"] { tab.click(button) }
  expect not tab.is_visible(css(".spot-number")) and not tab.is_visible(css("#plan .number"))

  tab.set_printing(true)
  expect tab.is_visible("58.4 m taped") and tab.value("Taped A–B") == "58.4"
  expect tab.texts(css("#spots :is(.spot-number, .spot-name, .sides)"))
    == ["1", "Spot 2", "B–C", "2", "Spot 3", "C–D"]
  expect tab.texts(css("{marker_of("Spot 2")} .number")) == ["1"]
  expect tab.texts(css("{marker_of("Spot 3")} .number")) == ["2"]
}

test "on paper, each of 20 numbers is in sight and touches its own marker, and no other" {
  var design = copy first_design
  for _ in 1..20 { add_spot(edit design.spots, design.perimeter) }
  tab = open_design(design)
  tab.resize(720, 1000)
  tab.set_printing(true)
  expect tab.texts(css("#plan .number")) == List.filled_by(20, i => "{i + 1}")
  (frame, markers) = (tab.bounding_box(css("#plan")), tab.bounding_boxes(css("#plan .shape")))
  for i, number in tab.bounding_boxes(css("#plan .number")) {
    expect is_inside(number, frame) and markers.filter(box => box.overlaps(number)) == [markers[i]]
  }
}
