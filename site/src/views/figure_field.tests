import test_tabs { BrowserTab, css, open_tab }
import ../page_steps { enter, total, ways_in }

with test_tabs

test "an ability that's refused says what it takes" {
  tab = open_tab("/")
  tab.click("Animals")
  enter(tab, "Squeeze, young rat", each("12.5", "10000"))
  expect tab.is_visible(
    "Squeeze, young rat: This takes a whole number of millimeters from 0 to 9999."
  )
  expect tab.value("Squeeze, young rat") == "12" and tab.is_disabled("Undo")
}

test "a corner that's refused says what it takes" {
  tab = open_tab("/")
  enter(tab, "Corner B east", "12.5")
  expect tab.is_visible("Corner B east: This takes a whole number of meters from -9999 to 9999.")
  expect tab.value("Corner B east") == "30"
}

test "a height that's refused says what it takes" {
  tab = open_tab("/")
  enter(tab, "Fence height", "190.5")
  expect tab.is_visible("Fence height: This takes a whole number of centimeters from 50 to 300.")
  expect tab.value("Fence height") == "190"
}

test "a field that's left blank says what it takes, and a figure may have a comma" {
  tab = open_tab("/")
  tab.click("Rolls and prices")
  tab.type("Line post, $", "")
  enter(tab, "Corner post, $", "1,000")
  expect tab.is_visible(
    "Line post, $: This takes a number of dollars from 0 to 100000, with up to two decimals."
  )
  tab.click("Done")
  expect tab.texts(css(".cost"))[4..6] == ["$6,000.00", "$3,648.00"]
}

// Returns the names of the fields that have a figure in them, from the screen's `<Name: "12">`.
fn figure_fields(tab: BrowserTab) -> List<Text> {
  var names = List<Text>()
  for piece in tab.screen().split('<') {
    (name, some(rest)) = piece.cut_text(`: "`) else continue
    if rest.cut('"').0.to_float() is not none and not name.ends_with("slider") { names.push(name) }
  }

  names
}

// Returns what the page says to an entry, or none if it takes it.
fn refusal(tab: BrowserTab, field: Str, text: Str) -> Text? {
  before = tab.value(field)
  enter(tab, field, text)
  if tab.value(field).to_float() == text.to_float() and tab.count(css(".toast")) == 0 {
    return none
  }

  expect tab.value(field) == before
  said = tab.texts(css(".toast")).join(" ")
  tab.click(css(".toast button"))
  said
}

test "every field says what it takes, and takes just that" {
  set_time_limit(240s)
  (button, count) = each(("Fence", 20), ("Ground", 10), ("Animals", 14), ("Rolls and prices", 21))
  tab = open_tab("/")
  seen = if button == "Fence" { [] } else { figure_fields(tab) }
  tab.click(button)
  names = figure_fields(tab).filter(name => not seen.has(name))
  expect names.size == count
  for name in names {
    said = refusal(tab, name, "many") else ""
    expect said.starts_with("{name}: This takes ")
    expect ["millimeters", "centimeters", " meters", "dollars"].count(unit => said.contains(unit))
      == 1

    range = (said.cut_text(" from ").1 else "").replace(",", " ").replace(".", " ")
    [some(least), _, some(most), ..] =
      range.words().list().map(word => word.to_int()) else panic("no range")
    expect refusal(tab, name, "{least - 1}") == said and refusal(tab, name, "{most + 1}") == said
    expect (refusal(tab, name, "{most - 1}.5") is none) == not said.contains("whole")
    expect refusal(tab, name, "{least}") is none and refusal(tab, name, "{most}") is none
  }
}

// Only Chromium keeps steps of its own for a field, and measuring the page moves a test there.
fn open_in_chromium() -> BrowserTab {
  tab = open_tab("/")
  _ = tab.bounding_box(css("main"))
  tab
}

fn press_keys(tab: BrowserTab, field: Str, keys: Str) {
  tab.click(field)
  for key in keys.words() { tab.press(key) }
}

test "Ctrl+Z after a refusal keeps the figure, and takes back typing that isn't entered" {
  tab = open_in_chromium()
  tab.click("Animals")
  press_keys(tab, "Squeeze, young rat", "ctrl+a backspace 1 1 . 5 enter ctrl+z tab")
  expect tab.value("Squeeze, young rat") == "12" and ways_in(tab) == "- Through Over - Under -"

  tab.reload()
  tab.click("Animals")
  expect tab.value("Squeeze, young rat") == "12" and ways_in(tab) == "- Through Over - Under -"
  press_keys(tab, "Squeeze, adult rat", "ctrl+a 3 5 ctrl+z tab")
  expect tab.value("Squeeze, adult rat") == "20" and tab.is_disabled("Undo")
}

test "Ctrl+Z after the Undo button keeps the figure" {
  tab = open_in_chromium()
  press_keys(tab, "Corner D north", "ctrl+a backspace 5 5 enter")
  expect total(tab) == "$28,259.50"
  tab.click("Undo")
  press_keys(tab, "Corner D north", "ctrl+z tab")
  expect tab.value("Corner D north") == "50" and total(tab) == "$28,218.00"
}
