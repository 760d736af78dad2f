import test_tabs { css, open_tab }
import ../page_steps { enter, open_file }

with test_tabs

test "an example fence leaves the planner's animals alone, and starting over can be undone" {
  tab = open_tab("/")
  tab.click("Animals")
  enter(tab, "Squeeze, young rat", "6")
  tab.click("Examples")
  tab.click("Full exclusion")
  expect tab.texts(css(".verdict .badge")) == ["Get in", "Excluded", "Excluded"]

  tab.click("Examples")
  tab.click("Start everything over")
  expect tab.value("Squeeze, young rat") == "12"
  tab.click("Undo")
  expect tab.value("Squeeze, young rat") == "6"
}

test "a saved file opens in another browser" {
  office = open_tab("/")
  enter(office, "Fence height", "245")
  office.click("Save")
  field = open_tab("/", browser: "laptop")
  open_file(field, office.downloads()[0].text())
  expect field.value("Fence height") == "245"
}

test "a file that's damaged, or out of range, changes nothing" {
  tab = open_tab("/")
  tab.click("Save")
  good = tab.downloads()[0].text()
  open_file(tab, good.replace(`"height":190`, each(`"height":1900`, `"height":`)))
  expect tab.is_visible("That file isn't a fence design, so nothing has changed.")
  expect tab.value("Fence height") == "190" and tab.is_disabled("Undo")
}
