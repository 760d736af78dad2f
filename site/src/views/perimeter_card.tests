import test_tabs { BrowserTab, css, open_tab, wait }
import ../page_steps { enter, open_touch_screen, pull, spot_rows, tape, tapes, total, ways_in }

with test_tabs

test "the sides and their posts are the ones that were worked out by hand" {
  tab = open_tab("/")
  expect tab.texts(css("#extent")) == ["353.72 m of fence round 8,200 m²"]
  expect tab.texts(css(".bays")) == [
    "17 bays of 2.94 m", "22 bays of 2.99 m", "19 bays of 2.85 m", "18 bays of 2.99 m",
    "27 bays of 2.96 m", "17 bays of 2.94 m",
  ]
  expect tab.attribute(css("#plan > :nth-child(5 of .posts)"), "pathLength") == "27"
}

test "dragging a corner moves it in whole meters, and changes the materials" {
  tab = open_tab("/")

  // There are 3.5 units to a meter, and corner F is 40 m east.
  pull(tab, "#plan", from: (245.0, 330.0), to: (105.0, 330.0))
  tab.pointer_up()
  expect tab.value("Corner F east") == "0"
  expect tab.texts(css("#extent")) == ["373.72 m of fence round 8,800 m²"]
  expect tab.texts(css(".quantity"))[0] == "13 rolls"
}

test "corners are added and removed, down to a triangle" {
  tab = open_tab("/")
  tab.click("Add a corner after F")
  expect tab.value("Corner G east") == "20" and tab.value("Corner G north") == "15"
  for _ in 0..4 { tab.click("Remove corner A") }
  expect tab.is_disabled("Remove corner A") and tab.value("Corner A east") == "120"
}

test "a tangled fence is pointed out" {
  tab = open_tab("/")
  enter(tab, "Corner C north", "-40")
  expect tab.is_visible("The fence runs into itself. Move a corner to untangle it.")
}

test "on a phone, a side's bays take no more than two lines" {
  tab = open_tab("/")
  tab.resize(each(360, 390), 800)
  line = tab.bounding_box(css("strong", text: "A")).height
  expect tab.bounding_boxes(css(".bays")).all(box => box.height < line * 3.0)
}

fn rolls(tab: BrowserTab) -> Text {
  tab.texts(css(".quantity"))[..4].join(" ").replace(" rolls", "")
}

test "a taped side goes by that length in its bays, the fence, the list and the download" {
  tab = open_tab("/")
  enter(tab, "Taped A–B", "58.4")
  expect tab.texts(css(".bays"))[..2] == ["20 bays of 2.92 m", "22 bays of 2.99 m"]
  expect tab.texts(css("#extent")) == ["362.12 m of fence round 8,200 m²"]
  expect rolls(tab) == "13 13 15 13" and total(tab) == "$29,142.50"
  expect tab.texts(css(".quantity"))[4..] == ["6 posts", "117 posts", "123 brackets"]
  expect ways_in(tab) == "- Through Over - Under -"
  expect spot_rows(tab) == ["Spot 1: A–B: Rats, Cats, Rabbits"]

  tab.click("Download CSV")
  lines = tab.downloads()[0].text().lines().map(line => Text(line))
  expect lines[1].contains("Covers 362.12 m × 80 cm")
  expect lines[1..].map(line => line.split(',').list().reversed()[..3].reversed().join(" ")) == [
    "13 roll 7020.00", "13 roll 3380.00", "15 roll 6300.00", "13 roll 7020.00", "6 post 510.00",
    "117 post 3744.00", "123 bracket 1168.50",
  ]
}

test "so does the cost of a suggestion" {
  tab = open_tab("/")
  tab.click("Over: adult cat")
  expect tab.texts(css(".fix + .detail"))[0] == "Adds $3,120.00"
  enter(tab, "Taped A–B", "58.4")
  expect tab.texts(css(".fix")) == ["Raise the fence to 230 cm", "Clear away rock 1"]
  expect tab.texts(css(".fix + .detail"))[0] == "Adds $3,380.00"
}

test "a centimeter of tape can cost a roll, and entering or clearing it is a step for Undo" {
  tab = open_tab("/")
  enter(tab, "Taped A–B", "55.08")
  expect rolls(tab) == "12 12 15 13" and total(tab) == "$28,301.00"
  enter(tab, "Taped A–B", "55.09")
  expect rolls(tab) == "13 13 15 13" and total(tab) == "$29,101.00"
  enter(tab, "Taped A–B", each("", " "))
  expect total(tab) == "$28,218.00" and tab.count(css(".toast")) == 0
  for figure in ["55.09", "55.08", ""] {
    tab.click("Undo")
    expect tab.value("Taped A–B") == figure
  }

  expect tab.is_disabled("Undo")
}

test "a taped figure has up to two decimals and is 30,000 at most, and a bad one clears nothing" {
  set_time_limit(120s)
  tab = open_tab("/")
  enter(tab, "Taped E–F", "81")
  expect tab.texts(css(".bays"))[4] == "27 bays of 3.00 m" and total(tab) == "$28,218.00"
  enter(tab, "Taped E–F", "81.01")
  expect tab.texts(css(".bays"))[4] == "28 bays of 2.89 m" and total(tab) == "$28,259.50"

  for bad in ["abc", "81.015", "30000.01", "-81"] {
    enter(tab, "Taped E–F", bad)
    expect tab.is_visible(
      "Taped E–F: This takes a number of meters from 0 to 30000, with up to two decimals."
    )
    expect tab.value("Taped E–F") == "81.01" and total(tab) == "$28,259.50"
    tab.click(css(".toast button"))
  }

  tape(tab, [("E–F", "30000"), ("F–A", "30,000")])
  expect tab.texts(css(".bays"))[4..] == ["10,000 bays of 3.00 m", "10,000 bays of 3.00 m"]
}

test "the notes about hills name the sides that aren't taped, and go when all are" {
  tab = open_tab("/")
  tape(tab, [
    ("A–B", "58.4"), ("B–C", "70"), ("C–D", "60"), ("D–E", "55"), ("E–F", "90"), ("F–A", "52.5"),
  ])
  expect tab.texts(css("#extent")) == ["385.9 m of fence round 8,200 m²"]
  expect rolls(tab) == "13 13 16 14" and total(tab) == "$30,434.50"
  expect not tab.has_text(css("main"), "hills")

  enter(tab, "Taped C–D", "")
  note = "Measured on the level: C–D. Allow extra where these run over hills."
  expect total(tab) == "$29,853.00" and tab.texts(css(".level-note")) == [note, note]
  enter(tab, "Taped F–A", "")
  expect tab.has_text(css("#materials"), "Measured on the level: C–D, F–A. Allow extra")
}

test "a taped length stays with its side when corners are added or removed elsewhere" {
  tab = open_tab("/")
  enter(tab, "Taped E–F", "90")
  expect total(tab) == "$29,142.50"
  tab.click("Add a corner after A")
  expect tapes(tab) == ["", "", "", "", "", "90", ""] and total(tab) == "$29,237.00"
  tab.click("Undo")
  tab.click("Remove corner B")
  expect tapes(tab) == ["", "", "", "90", ""] and total(tab) == "$28,165.00"
  expect tab.count(css(".toast")) == 0
}

test "splitting a taped side or removing its corner clears it, says so, and can be undone" {
  (button, left) = each(("Add a corner after F", "    90  "), ("Remove corner A", "   90 "))

  tab = open_tab("/")
  enter(tab, "Taped E–F", "90")
  tab.type("Taped F–A", "52.5")
  tab.click(button)
  expect tapes(tab).join(" ") == left
  expect tab.is_visible("The taped length is cleared from what was F–A. Undo brings it back.")
  tab.click("Undo")
  expect tapes(tab) == ["", "", "", "", "90", "52.5"]
}

test "a taped figure that's shorter than the level is kept and pointed out, but not ordered by" {
  tab = open_tab("/")
  enter(tab, "Taped E–F", "80")
  expect tab.count(css("#short-tapes")) == 0
  enter(tab, "Taped A–B", "5.84")
  expect tab.has_text(css("#short-tapes"), "Taped shorter than a straight line: A–B. The level")
  expect total(tab) == "$28,218.00"
  expect tab.has_text(css("#materials .level-note"), "level: A–B, B–C, C–D, D–E, F–A. Allow")

  // It goes only when one of its own corners moves.
  enter(tab, "Corner F east", "0")
  expect tab.has_text(css("#short-tapes"), "line: A–B. The level")
  expect tapes(tab) == ["5.84", "", "", "", "", ""]
  expect tab.texts(css("#extent")) == ["373.72 m of fence round 8,800 m²"]
  enter(tab, "Corner B east", "31")
  expect tab.is_visible("Cleared A–B's 5.84 m, taped before corner B moved.")
  expect tab.count(css("#short-tapes")) == 0 and tab.value("Taped A–B") == ""
}

test "the table still fits with the longest tape" {
  set_time_limit(120s)
  tab = open_tab("/")
  enter(tab, "Taped A–B", "30000")
  for width in [360, 416, 480, 944] {
    tab.resize(width, 800)
    expect (width, tab.overflows_horizontally(css(".compact:has(.bays)"))) == (width, false)
  }
}

test "moving a corner clears its two sides' tapes, names them, and is one step for Undo" {
  tab = open_tab("/")
  tape(tab, [("A–B", "58.4"), ("D–E", "60"), ("E–F", "120")])
  expect tab.has_text(css("#extent"), "408.26 m of fence") and total(tab) == "$31,945.00"

  enter(tab, "Corner E east", "155")
  expect tapes(tab) == ["58.4", "", "", "", "", ""]
  expect tab.texts(css("#plan > text"))[1..]
    == ["58.4 m taped", "65.77 m", "54.09 m", "52.21 m", "115 m", "50 m"]
  note = "Measured on the level: B–C, C–D, D–E, E–F, F–A. Allow extra where these run over hills."
  expect tab.texts(css(".level-note")) == [note, note]
  expect tab.has_text(css("#extent"), "395.47 m of fence") and total(tab) == "$31,820.50"

  // The figures stay for as long as it takes to enter them again.
  wait(10m)
  expect tab.is_visible("Cleared D–E's 60 m and E–F's 120 m, taped before corner E moved.")
  tab.click("Undo")
  expect tab.value("Corner E east") == "120" and total(tab) == "$31,945.00"
  tab.reload()
  expect tapes(tab) == ["58.4", "", "", "60", "120", ""]
}

test "a refused figure, an abandoned drag and a corner that's put back clear nothing" {
  tab = open_tab("/")
  tape(tab, [("A–B", "58.4"), ("B–C", "70"), ("F–A", "52.5")])
  for attempt in ["refused", "the same", "abandoned", "put back"] {
    match attempt {
      "refused" => enter(tab, "Corner A north", "abc")
      "the same" => enter(tab, "Corner A north", "030")
      else => {
        pull(tab, "#plan", from: (105.0, 225.0), to: (70.0, 260.0))
        expect tab.value("Corner A north") == "20"
        if attempt == "abandoned" { tab.press("escape") }
        if attempt == "put back" { tab.point_at(css("#plan"), 105.0, 225.0) }
        tab.pointer_up()
      }
    }

    expect (attempt, tapes(tab)) == (attempt, ["58.4", "70", "", "", "", "52.5"])
    expect total(tab) == "$29,687.00" and not tab.has_text(css("body"), "Cleared")
  }

  enter(tab, "Corner A north", "31")
  expect tapes(tab) == ["", "70", "", "", "", ""]
  expect tab.has_text(css("#extent"), "357.77 m of fence") and total(tab) == "$28,301.00"
  expect tab.is_visible("Cleared F–A's 52.5 m and A–B's 58.4 m, taped before corner A moved.")
}

test "dragging a corner clears its tapes, even one that's still being typed, and says so at the end" {
  tab = open_touch_screen()
  tape(tab, [("D–E", "60"), ("E–F", "90")])
  tab.type("Taped F–A", "52.5")
  if each("mouse", "finger") == "mouse" {
    pull(tab, "#plan", from: (245.0, 330.0), to: (210.0, 330.0))
    expect tab.count(css(".toast")) == 0
    tab.pointer_up()
  } else {
    tab.finger_down(css("#plan"), 245.0, 330.0)
    tab.finger_move(css("#plan"), 210.0, 330.0)
    tab.finger_up()
  }

  tab.click("Ground")
  expect tab.value("Corner F east") == "30" and tapes(tab) == ["", "", "", "60", "", ""]
  expect tab.is_visible("Cleared E–F's 90 m and F–A's 52.5 m, taped before corner F moved.")
  tab.click("Undo")
  expect tab.value("Corner F east") == "40" and tapes(tab) == ["", "", "", "60", "90", "52.5"]
}

test "removing a corner names both its taped sides for a while, and the keys undo and redo it" {
  tab = open_tab("/")
  tape(tab, [("A–B", "58.4"), ("B–C", "70"), ("E–F", "90")])
  expect total(tab) == "$29,770.00"
  tab.click("Remove corner B")
  notice = "The taped length is cleared from what was A–B, B–C. Undo brings it back."
  wait(4s)
  expect tab.is_visible(notice)
  wait(2s)
  expect not tab.is_visible(notice)
  expect tapes(tab) == ["", "", "", "90", ""]
  expect tab.has_text(css("#extent"), "355.31 m of fence") and total(tab) == "$28,165.00"

  tab.focus("Save")
  tab.press("ctrl+z")
  expect total(tab) == "$29,770.00"
  tab.press("ctrl+shift+z")
  expect total(tab) == "$28,165.00" and tab.count(css(".toast")) == 0
}

test "there can be 26 corners, and the last side is taped and cleared like any other" {
  set_time_limit(120s)
  tab = open_tab("/")
  for _ in 0..20 { tab.click("Add a corner after A") }
  expect tab.is_disabled("Add a corner after A") and total(tab) == "$30,486.50"
  enter(tab, "Taped Z–A", "52.5")
  expect tab.has_text(css("#extent"), "356.47 m of fence") and total(tab) == "$30,528.00"
  enter(tab, "Corner A north", "31")
  expect tab.is_visible("Cleared Z–A's 52.5 m, taped before corner A moved.")
}

test "an abandoned move isn't announced by the next change" {
  tab = open_tab("/")
  enter(tab, "Taped F–A", "52.5")
  pull(tab, "#plan", from: (105.0, 225.0), to: (70.0, 260.0))
  tab.press("escape")
  tab.pointer_up()
  enter(tab, "Fence height", "240")
  expect tab.value("Taped F–A") == "52.5" and tab.count(css(".toast")) == 0
}
