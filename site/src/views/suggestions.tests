import test_tabs { css, open_tab }
import ../page_steps { enter }

with test_tabs

test "taking the suggestions one by one excludes every species, at the cost that they gave" {
  tab = open_tab("/")
  expect tab.texts(css(".fix")) == ["Swap coarse bands for 6 mm woven mesh"]
  expect tab.texts(css(".fix + .detail")) == ["Adds $3,360.00"]
  tab.click(css(".fix"))

  expect tab.texts(css(".fix")) == ["Raise the fence to 230 cm", "Clear away rock 1"]
  expect tab.texts(css(".fix + .detail")) == ["Adds $6,480.00", "The materials cost the same"]
  tab.click(css(".fix", text: "Clear away rock 1"))

  expect tab.texts(css(".fix")) == ["Widen the skirt to 60 cm", "Bury the skirt 75 cm down"]
  tab.click(css(".fix", text: "Widen the skirt to 60 cm"))
  expect tab.texts(css("#score")) == ["3 of 3 species excluded"] and tab.count(css(".fix")) == 0
  expect tab.texts(css("#total, #running-total")) == ["$31,578.00", "$31,578.00"]
}

test "a double click takes only one suggestion" {
  tab = open_tab("/")
  tab.double_click(css(".fix"))
  expect tab.texts(css("#score")) == ["1 of 3 species excluded"]
}

test "the page says so when it has nothing to suggest" {
  tab = open_tab("/")
  tab.click("Animals")
  enter(tab, "Jump up, adult rat", "400")
  expect tab.is_visible("No simple change does it. Try changing both the fence and the ground.")
}

test "a suggestion that would let another animal in says so" {
  tab = open_tab("/")
  tab.click("Animals")
  enter(tab, "Reach, adult rat", "50")
  tab.click(css("button", text: "Cats"))
  enter(tab, "Jump across, adult cat", "120")
  expect tab.texts(css(".fix")) == ["Widen the hood to 50 cm"]
  expect tab.texts(css(".caution")) == ["But it lets the adult cat over"]
}
