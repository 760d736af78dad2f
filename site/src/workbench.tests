import test_tabs { BrowserTab, css, open_tab }
import ./page_steps { enter, load_stored, pull }

with test_tabs

test "the design outlasts a reload" {
  tab = open_tab("/")
  enter(tab, "Fence height", "240")
  tab.type("Skirt width slider", "90")
  tab.reload()
  expect tab.value("Fence height") == "240" and tab.value("Skirt width") == "90"
}

test "a whole drag is one step to undo, and a press that goes nowhere is none" {
  tab = open_tab("/")
  pull(tab, "#section", from: (17.0, -190.0), to: (17.0, -190.0))
  tab.pointer_up()
  expect tab.is_disabled("Undo")

  pull(tab, "#section", from: (17.0, -190.0), to: (17.0, -220.0))
  tab.point_at(css("#section"), 17.0, -250.0)
  tab.pointer_up()
  tab.press("ctrl+z")
  expect tab.value("Fence height") == "190" and tab.is_disabled("Undo")
  tab.click("Redo")
  expect tab.value("Fence height") == "250"
}

test "undoing a rock while it's being dragged ends the drag" {
  tab = open_tab("/")
  tab.click("Ground")
  tab.click("Add a rock")
  pull(tab, "#section", from: (-425.0, -125.0), to: (-325.0, -125.0))
  expect tab.value("Rock 2 distance") == "300"
  tab.press("ctrl+z")
  tab.point_at(css("#section"), -300.0, -400.0)
  tab.pointer_up()
  expect tab.count(css(".rock")) == 1

  pull(tab, "#section", from: (-200.0, -66.0), to: (-190.0, -66.0))
  expect tab.value("Rock 1 distance") == "160"
}

test "two tabs share the design, and neither can undo the other's work" {
  (first, second) = (open_tab("/"), open_tab("/"))
  enter(first, "Fence height", "240")
  pull(first, "#section", from: (-50.0, 30.0), to: (-70.0, 30.0))
  enter(second, "Hood rise", "35")
  first.pointer_up()
  expect first.value("Hood rise") == "35" and first.is_disabled("Undo")
  expect second.value("Hood rise") == "35" and second.value("Fence height") == "240"
}

test "the page still works when the browser has no room to save" {
  tab = open_tab("/")
  tab.set_storage_full(true)
  enter(tab, "Fence height", "240")
  expect tab.texts(css(".for-cat .badge")) == ["Excluded"]
}

test "a saved design that can't be read is reported" {
  tab = open_tab("/")
  load_stored(tab, `{"fence": 3}`)
  expect tab.is_visible("Your saved design couldn't be read, so this is the example.")
}

test "a drag whose rock has gone doesn't come back with the next preview" {
  tab = open_tab("/")
  tab.click("Ground")
  tab.click("Add a rock")
  pull(tab, "#section", from: (-425.0, -125.0), to: (-325.0, -125.0))
  tab.press("ctrl+z")
  tab.point_at(css("#section"), -300.0, -400.0)
  tab.pointer_up()

  tab.fire_event("Rock 1 width slider", "input")
  tab.point_at(css("#section"), -300.0, -300.0)
  expect tab.count(css(".rock")) == 1 and tab.value("Rock 1 distance") == "170"
}

test "a drag goes ahead when its press enters a figure that was typed" {
  tab = open_tab("/")
  tab.type("Fence height", "240")
  pull(tab, "#section", from: (-50.0, 30.0), to: (-70.0, 30.0))
  tab.pointer_up()
  expect tab.value("Fence height") == "240" and tab.value("Skirt width") == "70"
  tab.click("Undo")
  expect tab.value("Fence height") == "240" and tab.value("Skirt width") == "50"
}

// Moves a dot in one of the drawings, or presses a slider's far end.
fn use_pointer(tab: BrowserTab, target: Str) {
  match target {
    "#section" => pull(tab, target, from: (-50.0, 30.0), to: (-70.0, 30.0))
    "#plan" => pull(tab, target, from: (245.0, 330.0), to: (105.0, 330.0))
    else => {
      tab.point_at(target, tab.bounding_box(target).width - 2.0, 8.0)
      tab.pointer_down()
    }
  }

  tab.pointer_up()
}

test "a figure and then a drag give the same design, with Enter between them or without" {
  set_time_limit(240s)
  (panel, field) =
    each(("Fence", "Hood rise"), ("Fence", "Corner B east"), ("Animals", "Reach, adult rat"))

  for target in ["#section", "#plan", "Overlap slider"] {
    var designs = List<Text?>()
    for presses_enter in [true, false] {
      tab = open_tab("/", browser: "{target} {presses_enter}")
      tab.click(panel)
      tab.type(field, "33")
      if presses_enter { tab.press("enter") }
      use_pointer(tab, target)
      designs.push(tab.stored(:local, "design"))
      tab.close()
    }

    expect (target, designs[0]) == (target, designs[1])
  }
}

// Each repeat of the key is a step of its own.
test "a key that's held on a slider doesn't put earlier changes beyond undoing" {
  set_time_limit(240s)
  tab = open_tab("/")
  enter(tab, "Fence height", "240")
  tab.focus("Post spacing slider")
  for _ in 0..200 { tab.press("left") }
  expect tab.value("Post spacing") == "100"
  for _ in 0..201 { tab.press("ctrl+z") }
  expect tab.value("Post spacing") == "300" and tab.value("Fence height") == "190"
}
