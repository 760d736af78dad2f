import test_tabs { css, open_tab }
import ../page_steps { enter, pull }

with test_tabs

test "the sides and their posts are the ones that were worked out by hand" {
  tab = open_tab("/")
  expect tab.texts(css("#extent")) == ["353.72 m of fence round 8,200 m²"]
  expect tab.texts(css(".bays")) == [
    "17 bays of 2.94 m", "22 bays of 2.99 m", "19 bays of 2.85 m", "18 bays of 2.99 m",
    "27 bays of 2.96 m", "17 bays of 2.94 m",
  ]
  expect tab.attribute(css("#plan > :nth-child(5 of .posts)"), "pathLength") == "27"
}

test "dragging a corner moves it in whole meters, and changes the materials" {
  tab = open_tab("/")

  // There are 3.5 units to a meter, and corner F is 40 m east.
  pull(tab, "#plan", from: (245.0, 330.0), to: (105.0, 330.0))
  tab.pointer_up()
  expect tab.value("Corner F east") == "0"
  expect tab.texts(css("#extent")) == ["373.72 m of fence round 8,800 m²"]
  expect tab.texts(css(".quantity"))[0] == "13 rolls"
}

test "corners are added and removed, down to a triangle" {
  tab = open_tab("/")
  tab.click("Add a corner after F")
  expect tab.value("Corner G east") == "20" and tab.value("Corner G north") == "15"
  for _ in 0..4 { tab.click("Remove corner A") }
  expect tab.is_disabled("Remove corner A") and tab.value("Corner A east") == "120"
}

test "a tangled fence is pointed out" {
  tab = open_tab("/")
  enter(tab, "Corner C north", "-40")
  expect tab.is_visible("The fence runs into itself. Move a corner to untangle it.")
}

test "on a phone, a side's bays take no more than two lines" {
  tab = open_tab("/")
  tab.resize(each(360, 390), 800)
  line = tab.bounding_box(css("strong", text: "A")).height
  expect tab.bounding_boxes(css(".bays")).all(box => box.height < line * 3.0)
}
