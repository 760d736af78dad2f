import test_tabs { css, open_tab }
import ../page_steps { enter, open_touch_screen, ways_in }

with test_tabs

test "each species is excluded once its own way is closed, and not a centimeter before" {
  tab = open_tab("/")
  tab.type("Band 2 mesh", "6 mm woven mesh")
  enter(tab, "Skirt width", "55")
  enter(tab, "Fence height", "226")
  expect tab.texts(css(".verdict .badge")) == ["Excluded", "Get in", "Get in"]
  expect tab.texts(css("#score")) == ["1 of 3 species excluded"] and tab.count(css(".route")) == 2

  enter(tab, "Skirt width", "56")
  tab.type("Fence height slider", "227")
  expect tab.texts(css(".verdict .badge")) == ["Excluded", "Excluded", "Excluded"]
  expect tab.is_visible("Nothing gets in") and tab.count(css(".route")) == 0
}

test "a hood and a skirt come off, and go back on at the same size" {
  tab = open_tab("/")
  tab.click("Fit a hood")
  expect ways_in(tab) == "Over Over Through Over Over Under -"
  tab.click("Fit a hood")
  tab.click("Fit a skirt")
  expect ways_in(tab) == "Under Through Under Over Under Under Under Under"
  expect tab.value("Hood overhang") == "45"
}

test "a smooth band stops a climber until the posts are put outside" {
  tab = open_tab("/")
  tab.type("Band 1 mesh", "Smooth steel sheet")
  expect ways_in(tab) == "- - Over - Under -"
  tab.click(css("button", text: "Outside"))
  expect tab.texts(css(".sentence"))[0] == "Climbs a post to 80 cm"
}

test "bands are added and removed, and one that's above the fence says so" {
  tab = open_tab("/")
  tab.click("Add a band")
  tab.type("Band 3 mesh", "60 mm chain link")
  enter(tab, "Fence height", "135")
  expect tab.texts(css("small.warning")) == ["Band 3 isn't built, since the fence ends below it."]
  tab.click("Remove band 1")
  tab.click("Remove band 2")
  expect tab.value("Band 1 mesh") == "aviary" and tab.count(css(".band")) == 1
}

test "a length that's out of range is refused, with the reason" {
  tab = open_tab("/")
  enter(tab, "Fence height", "2")
  expect tab.is_visible("Fence height: This takes a whole number of centimeters from 50 to 300.")
  expect tab.value("Fence height") == "190"
}

test "a touch on a slider that's interrupted changes nothing" {
  tab = open_touch_screen()
  tab.finger_down("Fence height slider", 75.0, 8.0)
  for x in [100.0, 125.0] { tab.finger_move("Fence height slider", x, 8.0) }
  expect tab.value("Fence height") != "190"
  tab.cancel_touch()
  expect tab.value("Fence height") == "190" and tab.value("Fence height slider") == "190"
}

test "a touch on a slider is kept when the finger lifts" {
  tab = open_touch_screen()
  tab.finger_down("Fence height slider", 75.0, 8.0)
  for x in [100.0, 200.0] { tab.finger_move("Fence height slider", x, 8.0) }
  tab.finger_up()
  tab.reload()
  expect tab.value("Fence height") == "300"
}
