import test_tabs { css, open_tab }

with test_tabs

test "each species that gets in is listed, with its route drawn" {
  tab = open_tab("/")
  expect tab.texts(css("#score")) == ["0 of 3 species excluded"]
  expect tab.texts(css(".verdict .badge")) == ["Get in", "Get in", "Get in"]
  expect tab.texts(css(".ways > :not(.age)"))
    == ["No route", "Through", "Over", "No route", "Under", "No route"]
  expect tab.count(css(".route")) == 3
  expect tab.count(css(".route.featured.for-rat")) == 1

  tab.click("Under: adult rabbit")
  expect tab.attribute(css(".featured > :nth-child(1 of .move)"), "points") == "-50,0 -50,30"
  expect tab.attribute(css(".featured > :nth-child(2 of .move)"), "points") == "-50,30 0,30"

  // The cat leaps from the rock's near edge to the lip of the hood.
  tab.click("Over: adult cat")
  leap = tab.attribute(css(".featured > :nth-child(2 of .move)"), "points") else ""
  expect leap.starts_with("-170,-66 ") and leap.ends_with(" -45,-210")
}

test "a printout has the abilities that each verdict rests on" {
  tab = open_tab("/")
  tab.set_printing(true)
  expect tab.texts(css(".for-cat .print-only"))[1]
    == "Jump up 110 cm · Jump across 130 cm · "
      + "Climb 400 cm · Reach 30 cm · Dig 5 cm · Tunnel 0 cm · Squeeze 50 mm"
}

test "a species that's excluded is drawn turning away, with no route" {
  tab = open_tab("/")
  expect tab.count(css(".turned-away")) == 0
  tab.type("Band 2 mesh", "6 mm woven mesh")
  expect tab.count(css(".turned-away.for-rat")) == 1 and tab.count(css(".route.for-rat")) == 0
}
