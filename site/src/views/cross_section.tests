import test_tabs { css, open_blank_tab, open_tab }
import ../page_steps { pull, ways_in }

with test_tabs

test "the verdict follows a grip while it's still held" {
  tab = open_tab("/")
  pull(tab, "#section", from: (-50.0, 30.0), to: (-70.0, 40.0))
  expect ways_in(tab) == "- Through Over - - -"
  tab.pointer_up()
  tab.point_at(css("#section"), -300.0, -300.0)
  expect tab.value("Skirt width") == "70" and tab.value("Skirt depth") == "40"
}

test "a rock is dragged both ways, and stops at its limit" {
  tab = open_tab("/")
  tab.click("Ground")
  pull(tab, "#section", from: (-200.0, -66.0), to: (100.0, -91.0))
  tab.pointer_up()
  expect tab.value("Rock 1 distance") == "10" and tab.value("Rock 1 height") == "80"
}

test "Escape abandons a drag, even if the pointer goes on moving" {
  tab = open_tab("/")
  pull(tab, "#section", from: (17.0, -190.0), to: (17.0, -240.0))
  expect tab.value("Fence height") == "240"
  tab.press("escape")
  tab.point_at(css("#section"), -300.0, -300.0)
  tab.pointer_up()
  expect tab.value("Fence height") == "190"
}

test "a touch that's interrupted changes nothing" {
  tab = open_blank_tab()
  tab.add_touch_screen()
  tab.visit("/")
  tab.finger_down(css("#section"), -45.0, -210.0)
  tab.finger_move(css("#section"), -300.0, -300.0)
  expect tab.value("Hood overhang") == "80"
  tab.cancel_touch()
  expect tab.value("Hood overhang") == "45"
}
