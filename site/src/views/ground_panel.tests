import test_tabs { css, open_tab }
import ../page_steps { enter, ways_in }

with test_tabs

test "clearing the rock stops the cat, until a bank takes its place" {
  tab = open_tab("/")
  tab.click("Ground")
  tab.click("Remove rock 1")
  expect ways_in(tab) == "- Through - - Under -" and tab.count(css(".rock")) == 0
  expect tab.is_visible("There are no rocks within 5 m of the fence.")

  enter(tab, "Ground at 2 m", "30")
  tab.click("Over: adult cat")
  expect tab.texts(css(".sentence")) == ["Jumps from the ground 200 cm out to the hood's lip"]
  expect tab.texts(css(".gauge")) == ["180 of 180 cm up", "155 of 220 cm across"]

  tab.click("Make it level")
  expect ways_in(tab) == "- Through - - Under -"
}

test "there can be four rocks, and removing one leaves the others as they were" {
  tab = open_tab("/")
  tab.click("Ground")
  for _ in 0..3 { tab.click("Add a rock") }
  expect tab.is_disabled("Add a rock") and tab.count(css(".rock")) == 4
  enter(tab, "Rock 3 height", "123")
  tab.click("Remove rock 2")
  expect tab.value("Rock 2 height") == "123" and tab.value("Rock 1 height") == "55"
  tab.click("Remove rock 3")
  expect tab.count(css(".rock")) == 2
}

// The adult rabbit jumps 85 cm and climbs 40, and the lip is 80 cm above the rock.
test "rabbits aren't excluded by a rock that they can jump at and climb" {
  tab = open_tab("/")
  enter(tab, "Fence height", "160")
  enter(tab, "Skirt width", "70")
  tab.click("Ground")
  tab.click("Make it level")
  expect tab.texts(css(".for-rabbit .badge")) == ["Excluded"]
  enter(tab, "Rock 1 height", "100")
  expect tab.texts(css(".for-rabbit .badge")) == ["Get in"]

  tab.click("Over: adult rabbit")
  expect tab.texts(css(".sentence")) == [
    "Jumps from the ground 290 cm out to rock 1 at 60 cm",
    "Climbs rock 1",
    "Jumps from rock 1 to the hood's lip",
  ]
  expect tab.attribute(css(".featured > :nth-child(2 of .move)"), "points") == "-230,-60 -230,-100"
}
