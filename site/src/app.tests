import test_tabs { css, open_tab }

with test_tabs

test "the first design is drawn to scale" {
  tab = open_tab("/")
  expect tab.texts(css(".part"))
    == ["Skirt, 30 cm down, 50 out", "6 mm woven mesh", "13 mm welded mesh", "Hood, lip at 210 cm"]
  expect tab.attribute(css(".hood"), "d") == "M0 -190a45 20 0 0 0 -45 -20"
  expect tab.attribute(css(".skirt"), "points") == "-50,30 0,30 0,0"
  expect tab.attribute(css(".turf"), "points")
    == "220,0 0,0 -100,0 -200,-5 -300,-25 -400,-65 -500,-85 -540,-85"
  expect (tab.attribute(css(".rock"), "points") else "").contains("-170,-66 -230,-66")
}

test "the perimeter and the materials each say that lengths are level, on paper too" {
  tab = open_tab("/")
  tab.set_printing(each(false, true))
  note = "Lengths are measured on the level. Allow extra where the line runs over hills."
  expect tab.has_text(css("section:has(#plan)"), note) and tab.has_text(css("#materials"), note)
}

test "no panel is wider than the window" {
  tab = open_tab("/")
  tab.resize(each(360, 390, 900, 1280), 800)
  for panel in ["Fence", "Ground", "Animals"] {
    tab.click(panel)
    expect not tab.overflows_horizontally(css("html"))
  }

  expect not tab.overflows_horizontally(css(".compact:has(.bays)"))
  expect not tab.overflows_horizontally(css(".compact:has(.cost)"))
}

test "clicking and typing at random breaks nothing" {
  set_time_limit(240s)
  open_tab("/").run_random_steps(150)
}

// The next row moves up under the pointer, and would take the second half of the click.
test "a double click removes only one band, rock or corner" {
  set_time_limit(120s)
  (panel, add, part, remove) = each(
    ("Fence", "Add a band", ".band", "Remove band 1"),
    ("Fence", "Add a band", ".band", "Remove band 3"),
    ("Ground", "Add a rock", ".rock", "Remove rock 1"),
    ("Fence", "Add a corner after A", ".bays", "Remove corner B"),
  )

  tab = open_tab("/")
  tab.click(panel)
  tab.click(add)
  before = tab.count(css(part))
  tab.double_click(remove)
  expect tab.count(css(part)) == before - 1
}
