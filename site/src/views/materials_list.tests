import test_tabs { css, open_tab }
import ../page_steps { enter }

with test_tabs

// The sides are 50, 65.77, 54.09, 53.86, 80 and 50 m, which is 353.72 m and 120 bays.
test "the first design's list is the one that was worked out by hand" {
  tab = open_tab("/")
  expect tab.texts(css(".item")) == [
    "Band 1: 6 mm woven mesh",
    "Band 2: 13 mm welded mesh",
    "Hood: smooth steel sheet",
    "Skirt: 6 mm woven mesh",
    "Corner posts",
    "Line posts",
    "Hood brackets",
  ]
  expect tab.texts(css(".quantity"))
    == ["12 rolls", "12 rolls", "15 rolls", "13 rolls", "6 posts", "114 posts", "120 brackets"]
  expect tab.texts(css(".cost"))
    == ["$6,480.00", "$3,120.00", "$6,300.00", "$7,020.00", "$510.00", "$3,648.00", "$1,140.00"]
  expect tab.texts(css("#total")) == ["$28,218.00"]
  expect tab.texts(css("#materials .detail"))[3..6] == [
    "Covers 359.72 m × 90 cm with 1 row of 13, each 30 m × 120 cm",
    "2.9 m long",
    "2.9 m long, at most 3 m apart",
  ]
}

test "the list follows the overlap, the hood and the spacing" {
  tab = open_tab("/")
  enter(tab, "Overlap", "11")
  tab.click("Fit a hood")
  enter(tab, "Post spacing", "500")
  expect tab.texts(css(".quantity")) == ["12 rolls", "24 rolls", "13 rolls", "6 posts", "66 posts"]
}

test "the download has the same lines as the page" {
  tab = open_tab("/")
  tab.click("Download CSV")
  lines = tab.downloads()[0].text().lines().map(line => Text(line))
  expect lines.size == 8
    and lines[6] == `Line posts,"2.9 m long, at most 3 m apart",114,post,3648.00`
}

test "adding a band buys nothing more, on the page or in the download" {
  tab = open_tab("/")
  tab.click("Add a band")
  covered = "Covers 353.72 m × 120 cm with 1 row of 12, each 30 m × 120 cm"
  expect tab.texts(css("#total")) == ["$28,218.00"]
  expect tab.texts(css(".item"))[..3]
    == ["Band 1: 6 mm woven mesh", "Bands 2–3: 13 mm welded mesh", "Hood: smooth steel sheet"]
  expect tab.texts(css(".quantity"))[..2] == ["12 rolls", "12 rolls"]
  expect tab.texts(css("#materials .detail"))[1] == covered

  tab.click("Download CSV")
  lines = tab.downloads()[0].text().lines().map(line => Text(line))
  expect lines.size == 8
    and lines[2] == "Bands 2–3: 13 mm welded mesh,\"{covered}\",12,roll,3120.00"
}

test "bands of one mesh that don't touch are bought apart" {
  tab = open_tab("/")
  tab.click("Add a band")
  tab.type("Band 3 mesh", "6 mm woven mesh")
  expect tab.texts(css(".item"))[..3]
    == ["Band 1: 6 mm woven mesh", "Band 2: 13 mm welded mesh", "Band 3: 6 mm woven mesh"]
  expect tab.texts(css(".quantity"))[..3] == ["12 rolls", "12 rolls", "12 rolls"]
  expect tab.texts(css("#total")) == ["$34,698.00"]
}
