import test_tabs { BrowserTab, css, open_tab }
import ../page_steps { enter, open_design }
import ../rules/design { Design, first_design }
import ../rules/fence { Band, Fence, Hood, Mesh, Skirt }
import ../rules/samples { design_of, level_ground, outline, wide_skirt }
import ../rules/supplies { Roll, Supplies }

with test_tabs

// The sides are 50, 65.77, 54.09, 53.86, 80 and 50 m, which is 353.72 m and 120 bays.
test "the first design's list is the one that was worked out by hand" {
  tab = open_tab("/")
  expect tab.texts(css(".item")) == [
    "Band 1: 6 mm woven mesh",
    "Band 2: 13 mm welded mesh",
    "Hood: smooth steel sheet",
    "Skirt: 6 mm woven mesh",
    "Corner posts",
    "Line posts",
    "Hood brackets",
  ]
  expect tab.texts(css(".quantity"))
    == ["12 rolls", "12 rolls", "15 rolls", "13 rolls", "6 posts", "114 posts", "120 brackets"]
  expect tab.texts(css(".cost"))
    == ["$6,480.00", "$3,120.00", "$6,300.00", "$7,020.00", "$510.00", "$3,648.00", "$1,140.00"]
  expect tab.texts(css("#total")) == ["$28,218.00"]
  expect tab.texts(css("#materials .detail"))[3..6] == [
    "Covers 359.72 m × 90 cm with 1 row of 13, each 30 m × 120 cm",
    "2.9 m long",
    "2.9 m long, at most 3 m apart",
  ]
}

test "the list follows the overlap, the hood and the spacing" {
  tab = open_tab("/")
  enter(tab, "Overlap", "11")
  tab.click("Fit a hood")
  enter(tab, "Post spacing", "500")
  expect tab.texts(css(".quantity")) == ["12 rolls", "24 rolls", "13 rolls", "6 posts", "66 posts"]
}

test "a long quantity stands well apart from its cost" {
  tab = open_tab("/")
  tab.resize(each(360, 1280), 800)
  enter(tab, "Corner D east", "6500")
  expect not tab.overflows_horizontally(css(".compact:has(.cost)"))
  costs = tab.bounding_boxes(css(".cost"))
  for i, quantity in tab.bounding_boxes(css(".quantity")) {
    expect costs[i].x - (quantity.x + quantity.width) >= 20.0
  }
}

test "the download has the same lines as the page" {
  tab = open_tab("/")
  tab.click("Download CSV")
  lines = tab.downloads()[0].text().lines().map(line => Text(line))
  expect lines.size == 8
    and lines[6] == `Line posts,"2.9 m long, at most 3 m apart",114,post,3648.00`
}

test "adding a band buys nothing more, on the page or in the download" {
  tab = open_tab("/")
  tab.click("Add a band")
  covered = "Covers 353.72 m × 120 cm with 1 row of 12, each 30 m × 120 cm"
  expect tab.texts(css("#total")) == ["$28,218.00"]
  expect tab.texts(css(".item"))[..3]
    == ["Band 1: 6 mm woven mesh", "Bands 2–3: 13 mm welded mesh", "Hood: smooth steel sheet"]
  expect tab.texts(css(".quantity"))[..2] == ["12 rolls", "12 rolls"]
  expect tab.texts(css("#materials .detail"))[1] == covered

  tab.click("Download CSV")
  lines = tab.downloads()[0].text().lines().map(line => Text(line))
  expect lines.size == 8
    and lines[2] == "Bands 2–3: 13 mm welded mesh,\"{covered}\",12,roll,3120.00"
}

test "bands of one mesh that don't touch are bought apart" {
  tab = open_tab("/")
  tab.click("Add a band")
  tab.type("Band 3 mesh", "6 mm woven mesh")
  expect tab.texts(css(".item"))[..3]
    == ["Band 1: 6 mm woven mesh", "Band 2: 13 mm welded mesh", "Band 3: 6 mm woven mesh"]
  expect tab.texts(css(".quantity"))[..3] == ["12 rolls", "12 rolls", "12 rolls"]
  expect tab.texts(css("#total")) == ["$34,698.00"]
}

const lap_advice = ". Keep its outside bare, and lap any mesh on the inside"

// The items whose detail tells the builder which side to lap on.
fn advised(tab: BrowserTab) -> List<Text> {
  var items = List<Text>()
  for i, detail in tab.texts(css("#materials .detail")) {
    if detail.ends_with(lap_advice) { items.push(tab.texts(css(".item"))[i]) }
  }

  items
}

test "a band of sheet says which side to lap on, on the page, on paper and in the download" {
  fence = Fence {
    ..first_design.fence,
    lower_bands: [Band { mesh: :fine, height: 120 }, Band { mesh: :sheet, height: 35 }],
    top_mesh: :fine,
    hood: Hood { ..first_design.fence.hood, is_fitted: false },
    skirt: wide_skirt,
  }

  tab = open_design(design_of(fence, level_ground))
  expect tab.texts(css(".for-rat .badge")) == ["Excluded"]
  expect tab.texts(css("#total")) == ["$30,438.00"]

  detail = "Covers 353.72 m × 45 cm with 1 row of 15, each 25 m × 90 cm{lap_advice}"
  tab.click("Download CSV")
  expect tab.downloads()[0].text().lines().filter(line => line.contains("bare"))
    == ["Band 2: smooth steel sheet,\"{detail}\",15,roll,6300.00"]

  tab.set_printing(each(false, true))
  expect tab.texts(css("#materials .detail"))[1] == detail
  expect advised(tab) == ["Band 2: smooth steel sheet"]
}

test "so do touching bands of sheet, but not a hood or a skirt of it" {
  tab = open_tab("/")
  tab.type("Skirt mesh", "Smooth steel sheet")
  expect advised(tab) == []
  tab.type("Band 1 mesh", "Smooth steel sheet")
  tab.type("Band 2 mesh", "Smooth steel sheet")
  expect advised(tab) == ["Bands 1–2: smooth steel sheet"]
}

// Every side runs from corner to corner of the plan, which is 28,281.43 m, or 28,282 bays. A roll
// adds 75 cm to its row, and each row after the first adds 5 cm to its strip.
test "the longest and dearest list is shown in full, to the cent" {
  fence = Fence {
    height: 300,
    lower_bands: [Mesh.fine, :aviary, :welded].map(mesh => Band { mesh, height: 75 }),
    top_mesh: :netting,
    hood: Hood { is_fitted: true, overhang: 80, rise: 40 },
    skirt: Skirt { is_fitted: true, mesh: :fine, depth: 80, width: 150 },
    post_side: :inside,
    post_spacing: 100,
  }

  perimeter = outline(List.filled_by(26, i => [(-9999, -9999), (9999, 9999)][i % 2]))
  supplies = Supplies {
    rolls: List.filled(6, Roll { meters: 1, width: 30, price: 99_999.99 }),
    overlap: 25,
    corner_post: 100_000,
    line_post: 100_000,
    bracket: 100_000,
  }

  tab = open_design(Design { ..first_design, fence, perimeter, supplies })
  expect tab.texts(css(".bays")) == List.filled(26, Text("28,282 bays of 1.00 m"))
  expect tab.texts(css(".quantity")) == [
    "9,804,240 rolls", "14,706,360 rolls", "14,706,360 rolls", "14,706,360 rolls",
    "23,531,520 rolls", "45,104,288 rolls", "26 posts", "735,306 posts", "735,332 brackets",
  ]
  expect tab.texts(css("#total")) == ["$12,402,977,974,408.72"]
}
