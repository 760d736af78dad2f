import test_tabs { css, open_tab }
import ../page_steps { enter }

with test_tabs

test "the list uses the supplier's own rolls and prices" {
  tab = open_tab("/")
  tab.click("Rolls and prices")
  enter(tab, "Length of 13 mm welded mesh", "10")
  enter(tab, "Width of 13 mm welded mesh", "60")
  enter(tab, "Price of 13 mm welded mesh", "50.05")
  enter(tab, "Corner post, $", "100")
  enter(tab, "Line post, $", "10")
  tab.type("Bracket, $", "1")
  tab.click("Done")

  // It takes three rows to make 120 cm, and 36 rolls that each add 9.9 m to make 353.72 m.
  expect tab.texts(css(".quantity"))[1] == "108 rolls"
  expect tab.texts(css(".cost"))[1] == "$5,405.40"
  expect tab.texts(css(".cost"))[4..] == ["$600.00", "$1,140.00", "$120.00"]
}

test "a roll that's no wider than an overlap is refused" {
  tab = open_tab("/")
  tab.click("Rolls and prices")
  enter(tab, "Width of 13 mm welded mesh", "10")
  tab.click("Done")
  expect tab.texts(css("#total")) == ["$28,218.00"]
}
