import random
import test_tabs { BrowserTab, css, open_tab }
import ../page_steps { enter, open_in_chromium, total, ways_in }

with test_tabs

test "an ability that's refused says what it takes" {
  tab = open_tab("/")
  tab.click("Animals")
  enter(tab, "Squeeze, young rat", each("12.5", "10000"))
  expect tab.is_visible(
    "Squeeze, young rat: This takes a whole number of millimeters from 0 to 9999."
  )
  expect tab.value("Squeeze, young rat") == "12" and tab.is_disabled("Undo")
}

test "a corner that's refused says what it takes" {
  tab = open_tab("/")
  enter(tab, "Corner B east", "12.5")
  expect tab.is_visible("Corner B east: This takes a whole number of meters from -9999 to 9999.")
  expect tab.value("Corner B east") == "30"
}

test "a height that's refused says what it takes" {
  tab = open_tab("/")
  enter(tab, "Fence height", "190.5")
  expect tab.is_visible("Fence height: This takes a whole number of centimeters from 50 to 300.")
  expect tab.value("Fence height") == "190"
}

test "a field that's left blank says what it takes, and a figure may have a comma" {
  tab = open_tab("/")
  tab.click("Rolls and prices")
  tab.type("Line post, $", "")
  enter(tab, "Corner post, $", "1,000")
  expect tab.is_visible(
    "Line post, $: This takes a number of dollars from 0 to 100000, with up to two decimals."
  )
  tab.click("Done")
  expect tab.texts(css(".cost"))[4..6] == ["$6,000.00", "$3,648.00"]
}

// Returns the names of the fields that have a figure in them, from the screen's `<Name: "12">`.
fn figure_fields(tab: BrowserTab) -> List<Text> {
  var names = List<Text>()
  for piece in tab.screen().split('<') {
    (name, some(rest)) = piece.cut_text(`: "`) else continue
    if rest.cut('"').0.to_float() is not none and not name.ends_with("slider") { names.push(name) }
  }

  names
}

// Returns what the page says to an entry, or none if it takes it.
fn refusal(tab: BrowserTab, field: Str, text: Str) -> Text? {
  before = tab.value(field)
  enter(tab, field, text)
  if tab.value(field).to_float() == text.to_float() and tab.count(css(".toast")) == 0 {
    return none
  }

  expect tab.value(field) == before
  said = tab.texts(css(".toast")).join(" ")
  tab.click(css(".toast button"))
  said
}

test "every field says what it takes, and takes just that" {
  set_time_limit(240s)
  (button, count) = each(("Fence", 20), ("Ground", 10), ("Animals", 14), ("Rolls and prices", 21))
  tab = open_tab("/")
  seen = if button == "Fence" { [] } else { figure_fields(tab) }
  tab.click(button)
  names = figure_fields(tab).filter(name => not seen.has(name))
  expect names.size == count
  for name in names {
    said = refusal(tab, name, "many") else ""
    expect said.starts_with("{name}: This takes ")
    expect ["millimeters", "centimeters", " meters", "dollars"].count(unit => said.contains(unit))
      == 1

    range = (said.cut_text(" from ").1 else "").replace(",", " ").replace(".", " ")
    [some(least), _, some(most), ..] =
      range.words().list().map(word => word.to_int()) else panic("no range")
    expect refusal(tab, name, "{least - 1}") == said and refusal(tab, name, "{most + 1}") == said
    expect (refusal(tab, name, "{most - 1}.5") is none) == not said.contains("whole")
    expect refusal(tab, name, "{least}") is none and refusal(tab, name, "{most}") is none
  }
}

fn press_keys(tab: BrowserTab, field: Str, keys: Str) {
  tab.click(field)
  for key in keys.words() { tab.press(key) }
}

// Only Chromium keeps steps of its own for a field, so the tests of Ctrl+Z run there.
test "Ctrl+Z after a refusal keeps the figure, and takes back typing that isn't entered" {
  tab = open_in_chromium()
  tab.click("Animals")
  press_keys(tab, "Squeeze, young rat", "ctrl+a backspace 1 1 . 5 enter ctrl+z tab")
  expect tab.value("Squeeze, young rat") == "12" and ways_in(tab) == "- Through Over - Under -"

  tab.reload()
  tab.click("Animals")
  expect tab.value("Squeeze, young rat") == "12" and ways_in(tab) == "- Through Over - Under -"
  press_keys(tab, "Squeeze, adult rat", "ctrl+a 3 5 ctrl+z tab")
  expect tab.value("Squeeze, adult rat") == "20" and tab.is_disabled("Undo")
}

test "Ctrl+Z after the Undo button keeps the figure" {
  tab = open_in_chromium()
  press_keys(tab, "Corner D north", "ctrl+a backspace 5 5 enter")
  expect total(tab) == "$28,259.50"
  tab.click("Undo")
  press_keys(tab, "Corner D north", "ctrl+z tab")
  expect tab.value("Corner D north") == "50" and total(tab) == "$28,218.00"
}

fn one_of(edit dice: random.Rng, choices: [Str]) -> Text { choices[dice.below(choices.size)] }

// Each round types in one of two fields, and ends that in some way. It then undoes and redoes, with
// the focus in either field or on a button.
test "no keys that undo or redo bring a field anything that it never held" {
  set_time_limit(240s)
  (panel, fields, button) = each(
    ("Fence", ["Fence height", "Corner D north"], "Fence"),
    ("Ground", ["Spot name", "Taped A–B"], "Ground"),
    ("Rolls and prices", ["Line post, $", "Bracket, $"], "Done"),
  )

  tab = open_in_chromium()
  tab.click(panel)
  var dice = random.new(1), held = Set.of(fields.map(field => "{field}: {tab.value(field)}"))
  for _ in 0..16 {
    field = one_of(edit dice, fields)
    keys = one_of(edit dice, ["ctrl+a backspace", "ctrl+a delete", "ctrl+a", "end backspace"])
      + one_of(edit dice, ["", " 7 5", " 6 left 8", " 9 x"])
      + one_of(edit dice, ["", " enter", " enter", " tab"])
    tab.focus(field)
    for key in keys.words() {
      tab.press(key)
      held.add("{field}: {tab.value(field)}")
    }

    if button != "Done" and dice.below(3) == 0 and tab.is_enabled("Undo") { tab.click("Undo") }
    tab.focus(one_of(edit dice, [field, field, fields[0], fields[1], button]))
    for name in fields { held.add("{name}: {tab.value(name)}") }
    for _ in 0..4 {
      tab.press(one_of(edit dice, ["ctrl+z", "ctrl+z", "ctrl+shift+z", "ctrl+y"]))
      expect fields.map(name => "{name}: {tab.value(name)}").filter(now => not held.has(now)) == []
    }
  }
}

test "in every kind of field, typing is undone and redone, and never another field's" {
  set_time_limit(120s)
  (panel, field, other) = each(
    ("Fence", "Corner D north", "Corner D east"),
    ("Fence", "Taped A–B", "Taped B–C"),
    ("Ground", "Spot name", "Spot east"),
    ("Rolls and prices", "Line post, $", "Bracket, $"),
  )

  tab = open_in_chromium()
  tab.click(panel)
  press_keys(tab, other, "ctrl+a 9 9 enter")
  (before, entered) = (tab.value(field), tab.value(other))
  press_keys(tab, field, "ctrl+a 7 5 ctrl+z ctrl+z ctrl+z")
  expect tab.value(field) == before and tab.value(other) == entered and tab.is_focused(field)
  for key in ["ctrl+shift+z", "tab"] { tab.press(key) }
  tab.reload()
  tab.click(panel)
  expect tab.value(field).to_float() == 75.0 and tab.value(other).to_float() == 99.0
}
