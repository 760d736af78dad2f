import random
import test_tabs { BrowserTab, css, open_tab }
import ../page_steps { enter, kept_design, open_design, store_design, total }
import ../rules/design { Design, first_design }
import ../rules/random_designs { random_fence, random_ground }
import ../rules/report { Report }
import ../rules/samples { design_of, level_ground, three_spots, with_rocky_spot }

with test_tabs

test "taking the suggestions one by one excludes every species, at the cost that they gave" {
  tab = open_tab("/")
  expect tab.texts(css(".fix")) == ["Swap coarse bands for 6 mm woven mesh"]
  expect tab.texts(css(".fix + .detail")) == ["Adds $3,360.00"]
  tab.click(css(".fix"))

  expect tab.texts(css(".fix")) == ["Raise the fence to 230 cm", "Clear away rock 1"]
  expect tab.texts(css(".fix + .detail"))
    == ["The materials cost the same", "The materials cost the same"]
  tab.click(css(".fix", text: "Clear away rock 1"))

  expect tab.texts(css(".fix")) == ["Widen the skirt to 60 cm", "Bury the skirt 75 cm down"]
  tab.click(css(".fix", text: "Widen the skirt to 60 cm"))
  expect tab.texts(css("#score")) == ["3 of 3 species excluded"] and tab.count(css(".fix")) == 0
  expect tab.texts(css("#total, #running-total")) == ["$31,578.00", "$31,578.00"]
}

// This is README.md's example.
test "taking the first suggestion three times leaves one strip of mesh to buy" {
  tab = open_tab("/")
  expect tab.texts(css("#score")) == ["0 of 3 species excluded"] and total(tab) == "$28,218.00"
  for taken, (fix, cost) in [
    ("Swap coarse bands for 6 mm woven mesh", "Adds $3,360.00"),
    ("Raise the fence to 230 cm", "The materials cost the same"),
    ("Widen the skirt to 60 cm", "The materials cost the same"),
  ] {
    expect tab.texts(css(".fix"))[0] == fix and tab.texts(css(".fix + .detail"))[0] == cost
    tab.click(css(".fix", text: fix))
    expect tab.texts(css("#score")) == ["{taken + 1} of 3 species excluded"]
    expect total(tab) == "$31,578.00"
  }

  expect tab.texts(css(".item"))[0] == "Bands 1–2: 6 mm woven mesh"
  expect tab.texts(css("#materials .detail"))[0]
    == "Covers 353.72 m × 230 cm with 2 rows of 12, each 30 m × 120 cm"
  expect tab.texts(css(".quantity"))[0] == "24 rolls" and tab.texts(css(".cost"))[0] == "$12,960.00"
}

fn open_farm() -> BrowserTab {
  tab = open_tab("/")
  tab.click("Examples")
  tab.click("Farm netting")
  tab
}

test "a hood alone is offered, though a wider one would be within a leap of the rock" {
  tab = open_farm()
  tab.click("Over: adult rat")
  expect tab.texts(css(".fix")) == ["Fit a hood of 45 cm"]
}

test "a narrow hood is widened by no more than it takes" {
  tab = open_farm()
  tab.click("Fit a hood")
  enter(tab, "Hood overhang", "20")
  tab.click("Over: adult rat")
  expect tab.texts(css(".fix")) == ["Widen the hood to 25 cm"]
}

test "a higher fence gets the narrowest hood that works" {
  tab = open_farm()
  tab.click("Over: adult cat")
  expect tab.texts(css(".fix")) == ["Build 230 cm high, with a hood of 45 cm"]
}

test "a double click takes only one suggestion" {
  tab = open_tab("/")
  tab.double_click(css(".fix"))
  expect tab.texts(css("#score")) == ["1 of 3 species excluded"]
}

test "the page says so when it has nothing to suggest" {
  tab = open_tab("/")
  tab.click("Animals")
  enter(tab, "Jump up, adult rat", "400")
  expect tab.is_visible("No simple change does it. Try changing both the fence and the ground.")
}

test "a suggestion that would let another animal in says so" {
  tab = open_tab("/")
  tab.click("Animals")
  enter(tab, "Reach, adult rat", "50")
  tab.click(css("button", text: "Cats"))
  enter(tab, "Jump across, adult cat", "120")
  expect tab.texts(css(".fix")) == ["Widen the hood to 50 cm"]
  expect tab.texts(css(".caution")) == ["But it lets the adult cat over"]
}

// The press enters the height, which stops the cat, so the rat's suggestion takes the cat's place.
test "a press on a suggestion doesn't take the one that replaces it" {
  tab = open_tab("/")
  tab.click("Over: adult cat")
  tab.type("Fence height", "240")
  tab.click(css(".fix", text: "Raise the fence to 230 cm"))
  expect tab.value("Fence height") == "240" and tab.value("Band 2 mesh") == "aviary"
}

test "whatever its press enters first, a suggestion makes the change that it named, or none" {
  set_time_limit(240s)
  tab = open_tab("/")
  var dice = random.new(10), made = 0, withdrawn = 0
  for _ in 0..30 {
    (fence, ground) = (random_fence(edit dice), random_ground(edit dice))
    var design = design_of(fence, ground)
    route = design.verdicts(0).flat_map(verdict => verdict.routes).first() else continue
    pressed = offers(Report(design), 0, route.attempt).last()?.fix else continue
    store_design(tab, design)
    label = fix_label(pressed, design)

    design.fence.height = 50 + dice.below(251)
    tab.type("Fence height", "{design.fence.height}")
    tab.click(css(".fix", text: label))
    after = kept_design(tab)
    if after == design {
      withdrawn += 1
    } else {
      expect (label, after) == (label, pressed.applied_to(design, 0))
      made += 1
    }
  }

  expect made > 5 and withdrawn > 2
}

test "after a suggestion is taken by keyboard, the focus stays among the results" {
  tab = open_tab("/")
  tab.press_in(css("button:has(.fix)"), "enter")
  expect tab.value("Band 2 mesh") == "fine" and tab.is_focused(css(".results"))
}

// Each suggestion's lines, in turn.
fn advice(tab: BrowserTab) -> List<Text> { tab.texts(css("button:has(.fix) > *")) }

const no_dearer = "The materials cost the same"

test "the fence is raised for the worst spot, and a rock is cleared only at the shown one" {
  tab = open_design(three_spots())
  tab.click("Over: adult cat")
  expect advice(tab) == [
    "Raise the fence to 255 cm", "Adds $3,120.00",
    "Clear away rock 1", no_dearer, "Still open at Spot 2",
  ]

  if each("raise", "clear") == "raise" {
    tab.click(css(".fix", text: "Raise the fence to 255 cm"))
    expect tab.texts(css(".for-cat .badge")) == ["Excluded"]
  } else {
    tab.click(css(".fix", text: "Clear away rock 1"))
    expect kept_design(tab).spots.map(spot => spot.ground.rocks.size) == [0, 1, 0]
    expect tab.texts(css(".for-cat .badge")) == ["Get in"]
  }
}

test "no change to the fence is offered if it would leave another spot open" {
  tab = open_design(three_spots(rock_height: 150))
  tab.click("Over: adult cat")
  expect advice(tab) == ["Clear away rock 1", no_dearer, "Still open at Spot 2"]
}

// The first spot is level, and the second has a rock.
fn narrow_hood(overhang: Int, rock: (Int, Int, Int)) -> Design {
  var design = with_rocky_spot(design_of(first_design.fence, level_ground), rock)
  design.fence.hood.overhang = overhang
  design
}

test "a hood that could be jumped to at another spot is offered only with more height" {
  tab = open_design(narrow_hood(30, (266, 50, 60)))
  tab.click("Over: adult cat")
  expect tab.texts(css(".fix")) == ["Widen the hood to 45 cm"]
  store_design(tab, narrow_hood(30, (265, 50, 60)))
  expect advice(tab) == ["Build 225 cm high, with a hood of 45 cm", "Adds $3,120.00"]
}

test "a warning names the spots where a way would open, even if it's open at another already" {
  design = narrow_hood(20, (175, 50, 125))
  tab = open_design(design)
  tab.click("Over: adult rat")
  expect tab.texts(css(".fix")) == ["Widen the hood to 25 cm"]
  expect tab.texts(css(".caution")) == ["But it lets the adult rabbit over at Spot 2"]

  more = with_rocky_spot(with_rocky_spot(design, (170, 50, 125)), (174, 50, 125))
  store_design(tab, more)
  expect tab.texts(css(".caution")) == ["But it lets the adult rabbit over at Spot 2, Spot 4"]
}

test "posts that were put outside a band of sheet are moved back in, for the same cost" {
  tab = open_tab("/")
  tab.type("Band 1 mesh", "Smooth steel sheet")
  tab.click(css("button", text: "Outside"))
  expect total(tab) == "$28,038.00" and tab.is_visible("To stop the young rat getting through")
  expect advice(tab) == [
    "Swap coarse bands for 6 mm woven mesh",
    "Adds $3,360.00",
    "Move the posts inside",
    no_dearer,
  ]

  tab.click(css(".fix", text: "Move the posts inside"))
  expect tab.texts(css(".for-rat .badge")) == ["Excluded"] and total(tab) == "$28,038.00"
}

test "a bank that lets the cat over is leveled at all five points" {
  tab = open_tab("/")
  tab.click("Ground")
  tab.click("Remove rock 1")
  enter(tab, "Ground at 2 m", "30")
  tab.click("Over: adult cat")
  expect advice(tab)
    == ["Raise the fence to 195 cm", "Adds $3,120.00", "Level the ground", no_dearer]

  tab.click(css(".fix", text: "Level the ground"))
  for meters in 1..=5 { expect tab.value("Ground at {meters} m") == "0" }
  expect tab.texts(css(".for-cat .badge")) == ["Excluded"] and total(tab) == "$28,218.00"
}

test "with no skirt, a rabbit digs under the foot, and a wide skirt or a deep one is offered" {
  tab = open_tab("/")
  tab.click("Fit a skirt")
  expect total(tab) == "$21,198.00"
  tab.click("Under: adult rabbit")
  expect tab.texts(css(".sentence")) == ["Digs under the foot of the fence"]
  expect tab.texts(css(".gauge")) == ["1 of 70 cm deep"]
  expect advice(tab) == [
    "Lay a skirt of 6 mm woven mesh, 30 cm down and 60 out",
    "Adds $7,020.00",
    "Lay a skirt of 6 mm woven mesh, 75 cm down and 50 out",
    "Adds $14,040.00",
  ]
}

test "a rat squeezes through a coarse skirt, and a finer one of the same size is offered" {
  tab = open_tab("/")
  tab.type("Skirt mesh", "40 mm wire netting")
  expect total(tab) == "$22,398.00"
  tab.click("Under: adult rat")
  expect tab.texts(css(".sentence")) == ["Digs down to the skirt", "Squeezes through the skirt"]
  expect tab.texts(css(".gauge"))[1] == "Needs 20 mm, has 40"
  expect advice(tab)
    == ["Lay a skirt of 13 mm welded mesh, 30 cm down and 50 out", "Adds $2,180.00"]
}

test "a suggestion goes by the last price that wasn't refused, and says what it saves" {
  tab = open_tab("/")
  tab.click("Rolls and prices")
  for price in ["200", "199.999"] { enter(tab, "Price of 6 mm woven mesh", price) }
  expect tab.has_text(css(".toast"), "Price of 6 mm woven mesh: This takes")
  expect tab.value("Price of 6 mm woven mesh") == "200.00"
  tab.click("Done")
  expect total(tab) == "$19,718.00"
  expect advice(tab) == ["Swap coarse bands for 6 mm woven mesh", "Saves $720.00"]

  tab.click(css(".fix"))
  expect total(tab) == "$18,998.00"
}
