import test_tabs { BrowserTab, css, open_tab }
import ../page_steps { enter, kept_design, open_design, pull, shown_spot, spot_rows, ways_in }
import ../rules/design { first_design }
import ../rules/perimeter { Position }
import ../rules/samples { level_ground, three_spots, with_rocky_spot }

with test_tabs

fn unsurveyed(tab: BrowserTab) -> List<Text> { tab.texts(css("#unsurveyed")) }

test "the first design has one spot, which can't be removed" {
  tab = open_tab("/")
  expect spot_rows(tab) == ["Spot 1: A–B: Rats, Cats, Rabbits"] and shown_spot(tab) == "Spot 1"
  expect unsurveyed(tab) == ["No spot surveyed on B–C, C–D, D–E, E–F, F–A"]
  expect tab.is_disabled("Remove Spot 1")
}

test "a rock at a second spot lets cats in there alone, and costs nothing" {
  set_time_limit(120s)
  tab = open_tab("/")
  tab.click("Examples")
  tab.click("Full exclusion")
  tab.click("Add a spot")
  expect shown_spot(tab) == "Spot 2" and tab.texts(css("#score")) == ["3 of 3 species excluded"]
  expect kept_design(tab).spots[1]
    == Spot { name: "Spot 2", position: Position { east: 62, north: 75 }, ground: level_ground }
  expect tab.texts(css("#total")) == ["$31,578.00"]

  tab.click("Ground")
  tab.click("Add a rock")
  enter(tab, "Rock 1 distance", "100")
  enter(tab, "Rock 1 height", "90")
  expect tab.texts(css("#score")) == ["2 of 3 species excluded"]
    and ways_in(tab) == "- - Over - - -"
  expect spot_rows(tab) == ["Spot 1: A–B: Nothing", "Spot 2: B–C: Cats"]

  tab.click("Show Spot 1")
  expect tab.count(css(".route")) == 0 and tab.is_visible("Nothing gets in at this spot")
  expect tab.texts(css(".for-cat .badge")) == ["Get in"] and tab.value("Rock 1 distance") == "170"

  tab.click("Over: adult cat")
  expect shown_spot(tab) == "Spot 2" and tab.count(css(".route.for-cat")) == 1
  leap = tab.attribute(css(".featured > :nth-child(2 of .move)"), "points") else ""
  expect leap.starts_with("-100,-90 ") and leap.ends_with(" -45,-250")
  expect tab.texts(css("#total")) == ["$31,578.00"]

  tab.click("Undo")
  expect tab.value("Rock 1 height") == "50" and tab.value("Rock 1 distance") == "100"
}

test "pressing a way keeps the shown spot if it's open there, and else shows the first that is" {
  tab = open_design(three_spots())
  expect spot_rows(tab) == [
    "Spot 1: A–B: Rats, Cats, Rabbits",
    "Spot 2: B–C: Rats, Cats, Rabbits",
    "Spot 3: C–D: Rats, Rabbits",
  ]

  for (from, way, to) in [
    ("Spot 2", "Over: adult cat", "Spot 2"),
    ("Spot 3", "Under: adult rabbit", "Spot 3"),
    ("Spot 3", "Over: adult cat", "Spot 1"),
  ] {
    tab.click("Show {from}")
    tab.click(way)
    expect shown_spot(tab) == to and tab.attribute(way, "aria-pressed") == "true"
  }

  expect tab.is_disabled("Undo")
}

test "a suggestion, an adjuster and a slider each change the shown spot alone" {
  set_time_limit(120s)
  tab = open_design(three_spots())
  tab.click("Show Spot 2")
  tab.click("Ground")
  tab.type("Ground at 5 m slider", "7")
  pull(tab, "#section", from: (-125.0, -90.0), to: (-125.0, -95.0))
  tab.pointer_up()
  var wanted = three_spots(rock_height: 95)
  wanted.spots[1].ground.survey[4] = 7
  expect kept_design(tab) == wanted

  tab.click("Over: adult cat")
  expect tab.texts(css(".remaining")) == ["Still open at Spot 1"]
  tab.click(css(".fix", text: "Clear away rock 1"))
  wanted.spots[1].ground.rocks = []
  expect kept_design(tab) == wanted
}

test "removing a corner moves no spot, and one that's left off the line still counts" {
  tab = open_design(three_spots())
  expect three_spots().spots[2].position == Position { east: 117, north: 65 }
  ways = ways_in(tab)
  tab.click("Remove corner B")
  expect kept_design(tab).spots == three_spots().spots and ways_in(tab) == ways
  expect spot_rows(tab) == [
    "Spot 1: Off the fence line: Rats, Cats, Rabbits",
    "Spot 2: Off the fence line: Rats, Cats, Rabbits",
    "Spot 3: B–C: Rats, Rabbits",
  ]
  expect unsurveyed(tab) == ["No spot surveyed on A–B, C–D, D–E, E–A"]

  tab.click("Undo")
  tab.click("Remove Spot 2")
  tab.click("Add a spot")
  expect spot_rows(tab)[1..] == ["Spot 3: C–D: Rats, Rabbits", "Spot 2: B–C: Rats, Rabbits"]
  expect kept_design(tab).spots[2]
    == Spot { name: "Spot 2", position: Position { east: 62, north: 75 }, ground: level_ground }
}

test "the shown spot stays shown as others come and go, here or in another tab" {
  set_time_limit(120s)
  tab = open_design(three_spots())
  tab.click("Ground")
  tab.click("Show Spot 2")
  tab.double_click("Remove Spot 1")
  expect shown_spot(tab) == "Spot 2" and spot_rows(tab).size == 2
  tab.click("Undo")
  expect shown_spot(tab) == "Spot 2"

  other = open_tab("/")
  other.click("Remove Spot 2")
  expect shown_spot(tab) == "Spot 3"
  other.click("Undo")
  expect shown_spot(tab) == "Spot 3"
  other.click("Remove Spot 3")
  expect shown_spot(tab) == "Spot 2" and tab.value("Spot name") == "Spot 2"
}

test "a figure that's left by choosing another spot goes to the first" {
  tab = open_design(three_spots())
  tab.click("Ground")
  tab.type("Rock 1 height", "70")
  tab.click("Show Spot 3")
  expect kept_design(tab).spots.map(spot => spot.ground.rocks.first()?.height) == [70, 90, none]
}

test "choosing another spot ends a drag" {
  tab = open_design(three_spots())
  tab.resize(1280, 1000)
  pull(tab, "#section", from: (-200.0, -66.0), to: (-200.0, -80.0))
  tab.press_in("Show Spot 3", "enter")
  tab.point_at(css("#section"), -300.0, -300.0)
  tab.pointer_up()
  expect shown_spot(tab) == "Spot 3" and kept_design(tab) == three_spots()
}

test "there can be 20 spots, and with one on every side no side is named" {
  set_time_limit(120s)
  tab = open_tab("/")
  for _ in 0..19 { tab.click("Add a spot") }
  expect tab.is_disabled("Add a spot") and spot_rows(tab).size == 20
  expect shown_spot(tab) == "Spot 20" and unsurveyed(tab) == []
}

test "a printout has the shown cross section, and every spot's position, slope and rocks" {
  var design = three_spots()
  design.spots[1].name = "Gully"
  design.spots[1].ground.add_rock()
  tab = open_design(design)
  tab.click("Show Gully")
  tab.set_printing(true)
  expect shown_spot(tab) == "Gully" and tab.count(css(".rock")) == 2
  expect spot_rows(tab) == [
    "Spot 1: A–B: Rats, Cats, Rabbits",
    "Gully: B–C: Rats, Cats, Rabbits",
    "Spot 3: C–D: Rats, Rabbits",
  ]
  expect tab.texts(css("#spots .detail")) == [
    "15 m east, 50 m north",
    "Ground at 1 to 5 m out: 0, 5, 25, 65, 85 cm",
    "Rock 1: 170 cm out, 60 cm wide, 55 cm high",
    "62 m east, 75 m north",
    "Ground at 1 to 5 m out: 0, 0, 0, 0, 0 cm",
    "Rock 1: 100 cm out, 50 cm wide, 90 cm high",
    "Rock 2: 400 cm out, 50 cm wide, 50 cm high",
    "117 m east, 65 m north",
    "Ground at 1 to 5 m out: 0, 0, 0, 0, 0 cm",
    "No rocks",
  ]
}

test "20 spots with the longest names fit a phone" {
  set_time_limit(120s)
  var design = copy first_design
  for _ in 1..20 { design = with_rocky_spot(design, (100, 50, 90)) }
  for i in 0..20 { design.spots[i].name = "W".repeat(28) + i.zero_pad(2) }
  design.spots[0].position.east = -40
  tab = open_design(design)
  tab.resize(360, 800)
  tab.click("Ground")
  tab.click("Over: adult cat")
  expect tab.count(css(".remaining")) == 1
  for part in ["html", "#spots .compact", "button:has(.remaining)", "#shown-spot"] {
    expect (part, tab.overflows_horizontally(css(part))) == (part, false)
  }
}
