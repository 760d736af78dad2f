import test_tabs { css, open_tab }
import ../page_steps { drag_by, enter, open_on, open_touch_screen, pull, ways_in }

with test_tabs

test "the verdict follows an adjuster while it's still held" {
  tab = open_tab("/")
  pull(tab, "#section", from: (-50.0, 30.0), to: (-70.0, 40.0))
  expect ways_in(tab) == "- Through Over - - -"
  tab.pointer_up()
  tab.point_at(css("#section"), -300.0, -300.0)
  expect tab.value("Skirt width") == "70" and tab.value("Skirt depth") == "40"
}

test "a rock is dragged both ways, and stops at its limit" {
  tab = open_tab("/")
  tab.click("Ground")
  pull(tab, "#section", from: (-200.0, -66.0), to: (100.0, -91.0))
  tab.pointer_up()
  expect tab.value("Rock 1 distance") == "10" and tab.value("Rock 1 height") == "80"
}

test "Escape abandons a drag, even if the pointer goes on moving" {
  tab = open_tab("/")
  pull(tab, "#section", from: (17.0, -190.0), to: (17.0, -240.0))
  expect tab.value("Fence height") == "240"
  tab.press("escape")
  tab.point_at(css("#section"), -300.0, -300.0)
  tab.pointer_up()
  expect tab.value("Fence height") == "190"
}

test "a touch that's interrupted changes nothing" {
  tab = open_touch_screen()
  tab.finger_down(css("#section"), -45.0, -210.0)
  tab.finger_move(css("#section"), -300.0, -300.0)
  expect tab.value("Hood overhang") == "80"
  tab.cancel_touch()
  expect tab.value("Hood overhang") == "45"
}

test "a band's adjuster moves its seam, and each band is drawn in its own weave" {
  tab = open_tab("/")
  pull(tab, "#section", from: (17.0, -80.0), to: (17.0, -120.0))
  tab.pointer_up()
  (lower, upper) = (css(".band[fill='url(#weave-6)']"), css(".band[fill='url(#weave-13)']"))
  expect tab.attribute(lower, "y") == "-120" and tab.attribute(lower, "height") == "120"
  expect tab.attribute(upper, "y") == "-190" and tab.attribute(upper, "height") == "70"
}

test "an adjuster on the ground moves only its own point" {
  tab = open_tab("/")
  pull(tab, "#section", from: (-300.0, -25.0), to: (-320.0, 40.0))
  tab.pointer_up()
  expect tab.attribute(css(".turf"), "points")
    == "220,0 0,0 -100,0 -200,-5 -300,40 -400,-65 -500,-85 -540,-85"
}

test "the post is drawn on the side that's chosen" {
  tab = open_tab("/")
  expect tab.attribute(css(".post"), "x") == "12"
  tab.click(css("button", text: "Outside"))
  expect tab.attribute(css(".post"), "x") == "-10"
}

test "a band's seam that's dragged past the top of the fence is kept when it's let go outside" {
  tab = open_tab("/")
  pull(tab, "#section", from: (17.0, -80.0), to: (17.0, -200.0))
  tab.point_at(css("#section"), 17.0, -250.0)
  tab.point_at(css("#section"), 240.0, -250.0)
  tab.pointer_up()
  expect tab.value("Band 1 height") == "250"
  tab.reload()
  expect tab.value("Band 1 height") == "250"
}

test "a finger can take a band's seam past the top of the fence, and back" {
  tab = open_touch_screen()
  tab.finger_down(css("#section"), 17.0, -80.0)
  for y in [-200.0, -260.0, -150.0] { tab.finger_move(css("#section"), 17.0, y) }
  tab.finger_up()
  tab.reload()
  expect tab.value("Band 1 height") == "150"
}

test "where a band ends at the top of the fence, the adjuster there is the fence's" {
  tab = open_tab("/")
  tab.type("Band 1 height slider", "190")
  pull(tab, "#section", from: (17.0, -190.0), to: (17.0, -220.0))
  tab.pointer_up()
  expect tab.value("Fence height") == "220" and tab.value("Band 1 height") == "190"
}

test "a dot that's beside another is dragged by itself" {
  tab = open_on(:wide_screen)
  enter(tab, "Band 1 height", "175")
  drag_by(tab, "#section", from: (17.0, -175.0), pixels: (0.0, 30.0))
  expect tab.value("Band 1 height") == "142" and tab.value("Fence height") == "190"

  enter(tab, "Skirt depth", "15")
  enter(tab, "Skirt width", "100")
  drag_by(tab, "#section", from: (-100.0, 0.0), pixels: (0.0, 30.0))
  expect tab.value("Skirt depth") == "15" and tab.value("Skirt width") == "100"
  tab.click("Ground")
  expect tab.value("Ground at 1 m") == "-33"
}
