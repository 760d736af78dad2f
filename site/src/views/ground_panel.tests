import test_tabs { css, open_tab }
import ../page_steps { enter, kept_design, open_design, open_file, shown_spot, spot_rows, ways_in }
import ../rules/samples { three_spots }

with test_tabs

test "clearing the rock stops the cat, until a bank takes its place" {
  tab = open_tab("/")
  tab.click("Ground")
  tab.click("Remove rock 1")
  expect ways_in(tab) == "- Through - - Under -" and tab.count(css(".rock")) == 0
  expect tab.is_visible("There are no rocks within 5 m of the fence.")

  enter(tab, "Ground at 2 m", "30")
  tab.click("Over: adult cat")
  expect tab.texts(css(".sentence")) == ["Jumps from the ground 200 cm out to the hood's lip"]
  expect tab.texts(css(".gauge")) == ["180 of 180 cm up", "155 of 220 cm across"]

  tab.click("Make it level")
  expect ways_in(tab) == "- Through - - Under -"
}

test "there can be four rocks, and removing one leaves the others as they were" {
  tab = open_tab("/")
  tab.click("Ground")
  for _ in 0..3 { tab.click("Add a rock") }
  expect tab.is_disabled("Add a rock") and tab.count(css(".rock")) == 4
  enter(tab, "Rock 3 height", "123")
  tab.click("Remove rock 2")
  expect tab.value("Rock 2 height") == "123" and tab.value("Rock 1 height") == "55"
  tab.click("Remove rock 3")
  expect tab.count(css(".rock")) == 2
}

// The adult rabbit jumps 85 cm and climbs 40, and the lip is 80 cm above the rock.
test "rabbits aren't excluded by a rock that they can jump at and climb" {
  tab = open_tab("/")
  enter(tab, "Fence height", "160")
  enter(tab, "Skirt width", "70")
  tab.click("Ground")
  tab.click("Make it level")
  expect tab.texts(css(".for-rabbit .badge")) == ["Excluded"]
  enter(tab, "Rock 1 height", "100")
  expect tab.texts(css(".for-rabbit .badge")) == ["Get in"]

  tab.click("Over: adult rabbit")
  expect tab.texts(css(".sentence")) == [
    "Jumps from the ground 290 cm out to rock 1 at 60 cm",
    "Climbs rock 1",
    "Jumps from rock 1 to the hood's lip",
  ]
  expect tab.attribute(css(".featured > :nth-child(2 of .move)"), "points") == "-230,-60 -230,-100"
}

test "a spot is on each side within 5 m of its position, and counts wherever it is" {
  tab = open_tab("/")
  tab.click("Ground")
  expect tab.value("Spot east") == "15" and tab.value("Spot north") == "50"
  for (east, north, sides, bare) in [
    (80, -5, "E–F", "A–B, B–C, C–D, D–E, F–A"),
    (123, -4, "D–E, E–F", "A–B, B–C, C–D, F–A"),
    (80, -6, "Off the fence line", "A–B, B–C, C–D, D–E, E–F, F–A"),
    (124, -4, "Off the fence line", "A–B, B–C, C–D, D–E, E–F, F–A"),
  ] {
    enter(tab, "Spot east", "{east}")
    enter(tab, "Spot north", "{north}")
    expect spot_rows(tab) == ["Spot 1: {sides}: Rats, Cats, Rabbits"]
    expect tab.texts(css("#unsurveyed")) == ["No spot surveyed on {bare}"]
    expect tab.texts(css("#score")) == ["0 of 3 species excluded"]
  }
}

test "a new name is trimmed, is used everywhere, and can be undone" {
  tab = open_design(three_spots())
  tab.click("Show Spot 2")
  tab.click("Ground")
  for _ in 0..2 {
    enter(tab, "Spot name", " Gully ")
    expect tab.value("Spot name") == "Gully" and shown_spot(tab) == "Gully"
  }

  tab.click("Undo")
  expect tab.value("Spot name") == "Spot 2" and tab.is_disabled("Undo")
  tab.type("Spot name", "Gully")
  tab.click("Show Spot 1")
  tab.click("Over: adult cat")
  expect tab.texts(css(".remaining")) == ["Still open at Gully"]
}

test "a name that's taken, blank or too long is refused, with the reason" {
  var design = three_spots()
  design.spots[1].name = "Gully"
  tab = open_design(design)
  tab.click("Show Spot 3")
  tab.click("Ground")
  enter(tab, "Spot name", each("Gully", " ", "x".repeat(31)))
  expect tab.is_visible("Spot name: This takes 1 to 30 characters, and no other spot's name.")
  expect tab.value("Spot name") == "Spot 3" and kept_design(tab) == design
}

test "every spot outlasts a reload, and goes with the file" {
  office = open_design(three_spots())
  office.click("Show Spot 2")
  office.click("Ground")
  enter(office, "Spot name", "Gully")
  enter(office, "Spot north", "77")
  var wanted = three_spots()
  wanted.spots[1].name = "Gully"
  wanted.spots[1].position.north = 77
  office.reload()
  expect spot_rows(office)[1] == "Gully: B–C: Rats, Cats, Rabbits"

  office.click("Save")
  field = open_tab("/", browser: "laptop")
  open_file(field, office.downloads()[0].text())
  expect kept_design(field) == wanted
}
