import test_tabs { BrowserTab, css, open_tab }
import ../page_steps { enter }

with test_tabs

// Returns each pair of labels that print over one another.
fn clashes(tab: BrowserTab) -> List<Text> {
  (texts, boxes) = (tab.texts(css("#section text")), tab.bounding_boxes(css("#section text")))
  var found = List<Text>()
  for i, box in boxes {
    for j in 0..i {
      if box.overlaps(boxes[j]) { found.push("{texts[j]} and {texts[i]}") }
    }
  }

  found
}

test "the highest hood and its label are clear of the heading and the hint" {
  tab = open_tab("/")
  tab.resize(each(390, 1280), 800)
  enter(tab, "Fence height", "300")
  enter(tab, "Hood rise", "40")
  expect tab.is_visible("Hood, lip at 340 cm") and clashes(tab) == []
  expect not tab.bounding_box(css(".hood")).overlaps(tab.bounding_box(css(".hint")))
}

test "three thin bands have their names one above another" {
  tab = open_tab("/")
  tab.resize(each(390, 1280), 800)
  for _ in 0..2 { tab.click("Add a band") }
  for band in 1..=3 { enter(tab, "Band {band} height", "10") }
  expect tab.count(css(".part")) == 6 and clashes(tab) == []
}
