// What the page tests have in common.
import json
import test_tabs { BoundingBox, BrowserTab, css, open_blank_tab, open_tab }
import ./rules/design { Design }
import ./rules/perimeter { corner_name }

// Paper is an A4 page inside its margins.
pub table Medium | width: Int {
  wide_screen    | 1400
  laptop         | 1100
  phone          | 390
  paper          | 718
}

pub fn open_on(medium: Medium) -> BrowserTab {
  tab = open_tab("/")
  show_on(tab, medium)
  tab
}

// It has a mouse too.
pub fn open_touch_screen(medium: Medium? = none) -> BrowserTab {
  tab = open_blank_tab()
  tab.add_touch_screen()
  if medium is some(chosen) { show_on(tab, chosen) }
  tab.visit("/")
  tab
}

fn show_on(tab: BrowserTab, medium: Medium) {
  tab.resize(medium.width, 900)
  tab.set_printing(medium == :paper)
}

// Measuring the page moves a test out of the simulated browser.
pub fn open_in_chromium() -> BrowserTab {
  tab = open_tab("/")
  _ = tab.bounding_box(css("main"))
  tab
}

pub fn open_design(design: Design) -> BrowserTab {
  tab = open_tab("/")
  store_design(tab, design)
  tab
}

// The page hears of it as it would from another tab.
pub fn store_design(tab: BrowserTab, design: Design) {
  tab.store(:local, "design", json.encode(design))
}

// Loads the page afresh, with this text as the design that the browser has kept.
pub fn load_stored(tab: BrowserTab, text: Str) {
  tab.store(:local, "design", text)
  tab.reload()
}

pub fn enter(tab: BrowserTab, field: Str, text: Str) {
  tab.type(field, text)
  tab.press("enter")
}

// Enters each side's taped figure in turn.
pub fn tape(tab: BrowserTab, figures: [(Str, Str)]) {
  for (side, figure) in figures { enter(tab, "Taped {side}", figure) }
}

pub fn total(tab: BrowserTab) -> Text { tab.texts(css("#total"))[0] }

// What's in the Taped fields, from A–B on.
pub fn tapes(tab: BrowserTab) -> List<Text> {
  count = tab.count(css(".taped"))
  List.filled_by(count, i => tab.value("Taped {corner_name(i)}–{corner_name((i + 1) % count)}"))
}

// The routes that are offered, in the order of rats, cats and rabbits, each with its adults first.
pub fn ways_in(tab: BrowserTab) -> Text {
  tab.texts(css(".ways > :not(.age)")).join(" ").replace("No route", "-")
}

// Presses a point of a drawing and moves to another, in its own units, without letting go.
pub fn pull(tab: BrowserTab, drawing: Str, from: (F64, F64), to: (F64, F64)) {
  tab.point_at(css(drawing), from.0, from.1)
  tab.pointer_down()
  tab.point_at(css(drawing), to.0, to.1)
}

// Drags from a point of a drawing, in its own units, by so many pixels right and down.
pub fn drag_by(tab: BrowserTab, drawing: Str, from: (F64, F64), pixels: (F64, F64)) {
  scale = view_box(tab, drawing).width / tab.bounding_box(css(drawing)).width
  pull(tab, drawing, from, to: (from.0 + pixels.0 * scale, from.1 + pixels.1 * scale))
  tab.pointer_up()
}

pub fn view_box(tab: BrowserTab, drawing: Str) -> BoundingBox {
  figures = tab.attribute(css(drawing), "viewBox") else ""
  [x, y, width, height] =
    figures.words().list().filter_map(word => word.to_float()) else panic("no viewBox")
  BoundingBox { x, y, width, height }
}

pub fn kept_design(tab: BrowserTab) -> Design {
  json.decode<Design>(tab.stored(:local, "design") else "")
}

pub fn open_file(tab: BrowserTab, contents: Str) {
  tab.add_file("design.json", "application/json", contents.bytes)
  tab.drop_files(css("#section"), ["design.json"])
}

// Each row of the list of spots, as "name: sides: what gets in".
pub fn spot_rows(tab: BrowserTab) -> List<Text> {
  cells = tab.texts(css("#spots :is(.spot-name, .sides, .intruders)"))
  List.filled_by(cells.size / 3, row => cells[row * 3..row * 3 + 3].join(": "))
}

pub fn shown_spot(tab: BrowserTab) -> Text { tab.texts(css("#shown-spot"))[0] }

pub fn is_inside(box: BoundingBox, frame: BoundingBox) -> Bool {
  frame.x <= box.x <= frame.x + frame.width - box.width
    and frame.y <= box.y <= frame.y + frame.height - box.height
}
