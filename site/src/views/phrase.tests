import test_tabs { BrowserTab, css, open_tab }

with test_tabs

// Counts the figures that are followed by a unit, in all that a selector matches.
fn measures(tab: BrowserTab, selector: Str) -> Int {
  words = tab.texts(css(selector)).join(" ").split(' ').list().map(word => Text(word))
  var count = 0
  for i in 1..words.size {
    letters = words[i].bytes.find_where(byte => byte is not 'a'..='z') else words[i].size
    is_unit = words[i].bytes[..letters] is "mm" | "cm" | "m"
    if is_unit and words[i - 1].bytes.last() is some('0'..='9') { count += 1 }
  }

  count
}

test "no line can break between a figure and its unit, anywhere on the page" {
  tab = open_tab("/")
  tab.resize(390, 800)
  match each("Fence", "Ground", "Rolls and prices", "Over: adult cat", "paper") {
    "paper" => tab.set_printing(true)
    "Ground" => {
      tab.click("Ground")
      tab.click("Remove rock 1")
    }
    button => tab.click(button)
  }

  // The text in a drawing or a select never wraps.
  unbroken = measures(tab, "main .unbroken")
  expect measures(tab, "main") == unbroken + measures(tab, "main :is(svg, select)")
  expect unbroken > 30 and tab.bounding_boxes(css("main .unbroken")).all(box => box.height < 25.0)
}
