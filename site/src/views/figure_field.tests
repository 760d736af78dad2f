import test_tabs { css, open_tab }
import ../page_steps { enter }

with test_tabs

test "an ability that's refused says what it takes" {
  tab = open_tab("/")
  tab.click("Animals")
  enter(tab, "Squeeze, young rat", each("12.5", "10000"))
  expect tab.is_visible(
    "Squeeze, young rat: This takes a whole number of millimeters from 0 to 9999."
  )
  expect tab.value("Squeeze, young rat") == "12" and tab.is_disabled("Undo")
}

test "a corner that's refused says what it takes" {
  tab = open_tab("/")
  enter(tab, "Corner B east", "12.5")
  expect tab.is_visible("Corner B east: This takes a whole number of meters from -9999 to 9999.")
  expect tab.value("Corner B east") == "30"
}

test "a height that's refused says what it takes" {
  tab = open_tab("/")
  enter(tab, "Fence height", "190.5")
  expect tab.is_visible("Fence height: This takes a whole number of centimeters from 50 to 300.")
  expect tab.value("Fence height") == "190"
}
