import test_tabs { BrowserTab, css, open_tab, wait }
import ../page_steps { open_design }
import ../rules/design { Design }
import ../rules/samples { bank_by_sheet, rock_by_sheet, tall_rock_by_mesh }

with test_tabs

test "each move is told with what it takes, beside that animal's limit" {
  tab = open_tab("/")
  expect tab.texts(css(".story h2")) == ["Young rat gets through"]
  expect tab.texts(css(".sentence"))
    == ["Climbs the fence to 80 cm", "Squeezes through the mesh at 80 cm"]
  expect tab.texts(css(".gauge")) == ["80 of 600 cm climbed", "Needs 12 mm, has 13"]

  // The ground is 23 up where the cat starts, the rock's top is 66, and the lip is 210.
  tab.click("Over: adult cat")
  expect tab.texts(css(".sentence"))
    == ["Jumps from the ground 290 cm out to rock 1", "Jumps from rock 1 to the hood's lip"]
  expect tab.texts(css(".gauge"))
    == ["43 of 180 cm up", "60 of 220 cm across", "144 of 180 cm up", "125 of 220 cm across"]

  tab.click("Under: adult rabbit")
  expect tab.texts(css(".gauge")) == ["30 of 70 cm deep", "50 of 55 cm long"]
}

test "a climb past smooth sheet is measured against the animal's reach too" {
  tab = open_tab("/")
  tab.type("Band 1 mesh", "Smooth steel sheet")
  tab.type("Band 1 height slider", "12")
  expect tab.texts(css(".gauge"))[..2] == ["12 of 600 cm climbed", "12 of 18 cm past sheet"]
  expect (tab.attribute(css(".gauge + .gauge .bar span"), "style") else "").contains("66%")
}

fn watch(design: Design, route: Str) -> BrowserTab {
  tab = open_design(design)
  tab.click(route)
  tab
}

fn line_of(tab: BrowserTab, move: Int) -> Text? {
  tab.attribute(css(".featured > :nth-child({move} of .move)"), "points")
}

test "a reach from a rock's side to the mesh is drawn, and told beside the animal's limit" {
  tab = watch(tall_rock_by_mesh(191, 10), "Over: adult rabbit")
  expect tab.texts(css(".sentence")) == [
    "Jumps from the ground 120 cm out to rock 1 at 85 cm",
    "Climbs rock 1 to 125 cm",
    "Reaches from rock 1 at 125 cm to the fence at 136 cm",
    "Climbs the fence to 176 cm",
    "Pulls itself onto the top of the fence",
  ]
  expect tab.texts(css(".gauge"))[2..]
    == ["40 of 40 cm climbed", "15 of 15 cm reach", "40 of 40 cm climbed", "15 of 15 cm reach"]
  expect line_of(tab, 3) == "-10,-125 0,-136"
}

test "so is a reach from a rock's top" {
  tab = watch(rock_by_sheet(14), "Through: young rat")
  expect tab.texts(css(".sentence")) == [
    "Climbs rock 1",
    "Reaches from rock 1 to the fence at 100 cm",
    "Squeezes through the mesh at 100 cm",
  ]
  expect tab.texts(css(".gauge"))[1] == "14 of 18 cm reach"
  expect line_of(tab, 2) == "-14,-100 0,-100"
}

test "so is a reach from a bank" {
  tab = watch(bank_by_sheet(111), "Over: adult rat")
  expect tab.texts(css(".sentence"))
    == ["Reaches from the ground 42 cm out to the top of the fence"]
  expect tab.texts(css(".gauge")) == ["50 of 50 cm reach"]
  expect line_of(tab, 1) == "-42,-84 0,-111"
}

fn is_waiting(tab: BrowserTab) -> Bool {
  (tab.attribute(css(".for-rat .runner"), "transform") else "").starts_with("translate(-30 0)")
}

test "the animal runs its route, and then goes back to the start" {
  tab = open_tab("/")
  expect is_waiting(tab)
  tab.click("Watch it")
  wait(2s)
  expect not is_waiting(tab)
  wait(3s)
  expect is_waiting(tab)
}

test "choosing a route plays it, unless the person has asked for less motion" {
  tab = open_tab("/")
  wants_less = each(false, true)
  tab.set_reduced_motion(wants_less)
  tab.click("Through: young rat")
  wait(1s)
  expect is_waiting(tab) == wants_less
}
