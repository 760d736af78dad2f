import test_tabs { BrowserTab, css, open_tab }
import ./page_steps { enter, kept_design, load_stored, open_file, tape, tapes, total, ways_in }
import ./rules/design { first_design }
import ./rules/examples { dune }
import ./rules/perimeter { Position }
import ./rules/spots { Spot }

with test_tabs

// The first design, as the page saved it before there were spots.
const old_file = [
  `{"fence":{"height":190,"lower_bands":[{"mesh":"fine","height":80}],"top_mesh":"aviary",`,
  `"hood":{"is_fitted":true,"overhang":45,"rise":20},"skirt":{"is_fitted":true,"mesh":"fine",`,
  `"depth":30,"width":50},"post_side":"inside","post_spacing":300},`,
  `"ground":{"survey":[0,5,25,65,85],"rocks":[{"distance":170,"width":60,"height":55}]},`,
  `"animals":{"rat":{"adult":{"jump_up":90,"jump_across":120,"climb":900,"reach":30,"dig":45,`,
  `"tunnel":30,"squeeze":20},"young":{"jump_up":50,"jump_across":70,"climb":600,"reach":18,`,
  `"dig":20,"tunnel":15,"squeeze":12}},"cat":{"adult":{"jump_up":180,"jump_across":220,"climb":500,`,
  `"reach":45,"dig":10,"tunnel":10,"squeeze":70},"young":{"jump_up":110,"jump_across":130,`,
  `"climb":400,"reach":30,"dig":5,"tunnel":0,"squeeze":50}},"rabbit":{"adult":{"jump_up":85,`,
  `"jump_across":150,"climb":40,"reach":15,"dig":70,"tunnel":55,"squeeze":55},`,
  `"young":{"jump_up":45,"jump_across":80,"climb":25,"reach":10,"dig":30,"tunnel":20,`,
  `"squeeze":35}}},"perimeter":{"corners":[{"east":0,"north":30},{"east":30,"north":70},{"east":95,`,
  `"north":80},{"east":140,"north":50},{"east":120,"north":0},{"east":40,"north":0}]},`,
  `"supplies":{"rolls":[{"meters":25,"width":90,"price":420.00},{"meters":30,"width":120,`,
  `"price":540.00},{"meters":30,"width":120,"price":260.00},{"meters":30,"width":120,`,
  `"price":190.00},{"meters":50,"width":120,"price":150.00},{"meters":25,"width":180,`,
  `"price":130.00}],"overlap":10,"corner_post":85.00,"line_post":32.00,"bracket":9.50}}`,
].join("")

// The same design, as the page saved it once there were spots, but before sides were taped.
const untaped_file = old_file
  .replace(`{"fence":`, `{"stet_version":2,"fence":`)
  .replace(`"ground":`, `"spots":[{"name":"Spot 1","position":{"east":15,"north":50},"ground":`)
  .replace(`,"animals":`, `}],"animals":`)

fn open_old(text: Str) -> BrowserTab {
  tab = open_tab("/")
  tab.type("Fence height slider", "240")
  if each("file", "browser") == "file" { open_file(tab, text) } else { load_stored(tab, text) }

  tab
}

test "a design from before there were spots opens as it was, with its ground as Spot 1" {
  tab = open_old(old_file)
  expect ways_in(tab) == "- Through Over - Under -" and tab.texts(css("#total")) == ["$28,218.00"]
  tab.click("Over: adult cat")
  expect tab.texts(css(".fix")) == ["Raise the fence to 230 cm", "Clear away rock 1"]
  expect kept_design(tab) == first_design
  expect first_design.spots
    == [Spot { name: "Spot 1", position: Position { east: 15, north: 50 }, ground: dune }]
}

test "its spot has its own ground, halfway along its own first side" {
  tab = open_old(old_file.replace(`"east":0,`, `"east":-41,`).replace("65,85", "65,99"))
  tab.type("Fence height slider", "200")
  tab.reload()
  [spot] = kept_design(tab).spots else panic("it should have one spot")
  expect spot.position == Position { east: -5, north: 50 }
  expect spot.ground.survey == [0, 5, 25, 65, 99] and spot.ground.rocks == dune.rocks
}

test "a file with no spots, too many, two of one name or a bad name is refused" {
  set_time_limit(120s)
  tab = open_tab("/")
  tab.click("Save")
  (good, first) = (tab.downloads()[0].text(), json.encode(first_design.spots[0]))
  twenty = List.filled_by(20, i => "Place {i}")
  refused: List<List<Text>> = [
    [],
    twenty + ["Last"],
    ["Gully", "Bank", "Gully"],
    [""],
    [" Gully"],
    ["x".repeat(31)],
  ]

  for names in refused {
    open_file(tab, good.replace(first, names.map(name => first.replace("Spot 1", name)).join(",")))
    expect tab.is_visible("That file isn't a fence design, so nothing has changed.")
    expect tab.is_disabled("Undo")
    tab.click(css(".toast button"))
  }

  open_file(tab, good.replace(first, twenty.map(name => first.replace("Spot 1", name)).join(",")))
  expect kept_design(tab).spots.size == 20
}

test "a design from before sides were taped opens with none, and the same order" {
  set_time_limit(120s)
  tab = open_old(each(old_file, untaped_file))
  expect tapes(tab) == ["", "", "", "", "", ""] and kept_design(tab) == first_design
  expect tab.texts(css("#extent")) == ["353.72 m of fence round 8,200 m²"]
  expect tab.texts(css(".quantity"))[..4] == ["12 rolls", "12 rolls", "15 rolls", "13 rolls"]
  expect total(tab) == "$28,218.00"
}

test "taped lengths outlast a reload, and are saved and opened with the design" {
  tab = open_tab("/")
  tape(tab, [
    ("A–B", "58.4"), ("B–C", "70"), ("C–D", "60"), ("D–E", "55"), ("E–F", "90"), ("F–A", "52.5"),
    ("C–D", ""),
  ])
  if each("reload", "file") == "reload" {
    tab.reload()
  } else {
    tab.click("Save")
    open_file(tab, untaped_file)
    expect total(tab) == "$28,218.00"
    open_file(tab, tab.downloads()[0].text())
  }

  expect tapes(tab) == ["58.4", "70", "", "55", "90", "52.5"] and total(tab) == "$29,853.00"
}

test "a file with a taped figure that its field would refuse is refused" {
  tab = open_tab("/")
  figure = each("-1", "81.015", "30000.01")
  open_file(tab, untaped_file.replace(`"north":30`, `"north":30,"taped":` + figure))
  expect tab.is_visible("That file isn't a fence design, so nothing has changed.")
  open_file(tab, untaped_file.replace(`"north":30`, `"north":30,"taped":30000`))
  expect tab.value("Taped A–B") == "30000"
}

test "a design is written with the names that earlier pages read, in a file and in the browser" {
  tab = open_tab("/")
  enter(tab, "Taped A–B", "58.4")
  tab.click("Save")
  written = untaped_file.replace(`"north":30`, `"north":30,"taped":58.40`)
  expect tab.downloads()[0].text() == written and tab.stored(:local, "design") == written
}
