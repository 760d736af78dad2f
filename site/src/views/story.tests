import test_tabs { BrowserTab, css, open_tab, wait }

with test_tabs

test "each move is told with what it takes, beside that animal's limit" {
  tab = open_tab("/")
  expect tab.texts(css(".story h2")) == ["Young rat gets through"]
  expect tab.texts(css(".sentence"))
    == ["Climbs the fence to 80 cm", "Squeezes through the mesh at 80 cm"]
  expect tab.texts(css(".gauge")) == ["80 of 600 cm climbed", "Needs 12 mm, has 13"]

  // The ground is 23 up where the cat starts, the rock's top is 66, and the lip is 210.
  tab.click("Over: adult cat")
  expect tab.texts(css(".sentence"))
    == ["Jumps from the ground 290 cm out to rock 1", "Jumps from rock 1 to the hood's lip"]
  expect tab.texts(css(".gauge"))
    == ["43 of 180 cm up", "60 of 220 cm across", "144 of 180 cm up", "125 of 220 cm across"]

  tab.click("Under: adult rabbit")
  expect tab.texts(css(".gauge")) == ["30 of 70 cm deep", "50 of 55 cm long"]
}

test "a climb past smooth sheet is measured against the animal's reach too" {
  tab = open_tab("/")
  tab.type("Band 1 mesh", "Smooth steel sheet")
  tab.type("Band 1 height slider", "12")
  expect tab.texts(css(".gauge"))[..2] == ["12 of 600 cm climbed", "12 of 18 cm past sheet"]
  expect (tab.attribute(css(".gauge + .gauge .bar span"), "style") else "").contains("66%")
}

fn is_waiting(tab: BrowserTab) -> Bool {
  (tab.attribute(css(".for-rat .runner"), "transform") else "").starts_with("translate(-30 0)")
}

test "the animal runs its route, and then goes back to the start" {
  tab = open_tab("/")
  expect is_waiting(tab)
  tab.click("Watch it")
  wait(2s)
  expect not is_waiting(tab)
  wait(3s)
  expect is_waiting(tab)
}

test "choosing a route plays it, unless the person has asked for less motion" {
  tab = open_tab("/")
  wants_less = each(false, true)
  tab.set_reduced_motion(wants_less)
  tab.click("Through: young rat")
  wait(1s)
  expect is_waiting(tab) == wants_less
}
