// The claims begin at a design and end at its verdicts. These tests cover the rest of the way, from
// the fields to the design, and from the verdicts to the screen.
import random
import test_tabs { css, open_tab }
import ./page_steps { enter, kept_design, store_design, ways_in }
import ./rules/animals { Abilities, Animal, Animals }
import ./rules/design { Design, first_design }
import ./rules/fence { Band, Fence, Hood, Skirt }
import ./rules/ground { Ground, Rock }
import ./rules/plain_model { plain_answer }
import ./rules/random_designs { random_abilities, random_survey }
import ./rules/samples { design_of }
import ./rules/spots { Spot }

with test_tabs

fn counting_from(first: Int) -> Abilities {
  Abilities {
    jump_up: first,
    jump_across: first + 1,
    climb: first + 2,
    reach: first + 3,
    dig: first + 4,
    tunnel: first + 5,
    squeeze: first + 6,
  }
}

test "each ability that's entered goes to its own species and age, and nowhere else" {
  set_time_limit(120s)
  tab = open_tab("/")
  tab.click("Animals")
  labels = ["Jump up", "Jump across", "Climb", "Reach", "Dig", "Tunnel", "Squeeze"]
  for (button, name, first) in [
    ("Rats", "rat", 101), ("Cats", "cat", 201), ("Rabbits", "rabbit", 301),
  ] {
    tab.click(css("button", text: button))
    for i, label in labels {
      enter(tab, "{label}, adult {name}", "{first + i}")
      enter(tab, "{label}, young {name}", "{first + 50 + i}")
    }
  }

  animals = Animals {
    rat: Animal { adult: counting_from(101), young: counting_from(151) },
    cat: Animal { adult: counting_from(201), young: counting_from(251) },
    rabbit: Animal { adult: counting_from(301), young: counting_from(351) },
  }

  expect kept_design(tab) == Design { ..first_design, animals }
}

test "each figure of the fence and the ground goes to its own part, and nowhere else" {
  set_time_limit(120s)
  tab = open_tab("/")
  tab.click("Add a band")
  for (field, mesh) in [
    ("Band 1 mesh", "25 mm welded mesh"),
    ("Band 2 mesh", "Smooth steel sheet"),
    ("Band 3 mesh", "60 mm chain link"),
    ("Skirt mesh", "40 mm wire netting"),
  ] {
    tab.type(field, mesh)
  }

  for (field, length) in [
    ("Fence height", 251), ("Band 1 height", 62), ("Band 2 height", 43), ("Hood overhang", 54),
    ("Hood rise", 25), ("Skirt depth", 36), ("Skirt width", 97), ("Post spacing", 278),
  ] {
    enter(tab, field, "{length}")
  }

  tab.click("Ground")
  tab.click("Add a rock")
  for meters in 1..=5 { enter(tab, "Ground at {meters} m", "{meters * 21 - 50}") }
  for rock in 1..=2 {
    for (part, length) in [("distance", 110), ("height", 70), ("width", 30)] {
      enter(tab, "Rock {rock} {part}", "{length + rock}")
    }
  }

  fence = Fence {
    height: 251,
    lower_bands: [Band { mesh: :welded, height: 62 }, Band { mesh: :sheet, height: 43 }],
    top_mesh: :chain_link,
    hood: Hood { is_fitted: true, overhang: 54, rise: 25 },
    skirt: Skirt { is_fitted: true, mesh: :netting, depth: 36, width: 97 },
    post_side: :inside,
    post_spacing: 278,
  }

  ground = Ground {
    survey: [-29, -8, 13, 34, 55],
    rocks: [
      Rock { distance: 111, width: 31, height: 71 },
      Rock { distance: 112, width: 32, height: 72 },
    ],
  }

  expect kept_design(tab) == design_of(fence, ground)
}

// The ways in that the plain model finds at any of these spots, as the page should list them.
fn plain_ways(fence: Fence, spots: [Spot], able: Abilities) -> Text {
  answers = spots.map(spot => plain_answer(fence, spot.ground, able))
  open = [0, 1, 2].filter(i => answers.any(answer => answer[i]))
  if open.is_empty() {
    "-"
  } else {
    open.map(i => Text(["Over", "Through", "Under"][i])).join(" ")
  }
}

fn gets_in(fence: Fence, spots: [Spot], animal: Animal) -> Bool {
  [animal.adult, animal.young].any(able => plain_ways(fence, spots, able) != "-")
}

// Few random animals are stopped in all three ways, so half the time this looks for one that is, at
// the first spot.
fn often_stopped(edit dice: random.Rng, design: Design) -> Abilities {
  var able = random_abilities(edit dice)
  for _ in 0..30 * dice.below(2) {
    if plain_ways(design.fence, design.spots[..1], able) == "-" { break }
    able = random_abilities(edit dice)
  }

  able
}

test "on random designs, the badges, the score and the routes are those of the plain model" {
  set_time_limit(240s)
  tab = open_tab("/")
  var dice = random.new(7), seen = Map<(Bool, Bool), Int>(), only_elsewhere = 0
  for round in 0..90 {
    design = random_survey(edit dice, 1 + round % 4)
    herd = List.filled_by(3, _ => Animal {
      adult: often_stopped(edit dice, design),
      young: often_stopped(edit dice, design),
    })

    animals = Animals { rat: herd[0], cat: herd[1], rabbit: herd[2] }
    store_design(tab, Design { ..design, animals })

    var ways = List<Text>(), excluded = 0
    for i, name in ["rat", "cat", "rabbit"] {
      adult = plain_ways(design.fence, design.spots, herd[i].adult)
      young = plain_ways(design.fence, design.spots, herd[i].young)
      is_drawn = gets_in(design.fence, design.spots[..1], herd[i])
      expect tab.count(css(".route.for-{name}")) == if is_drawn { 1 } else { 0 }
      if adult == "-" and young == "-" {
        expect tab.texts(css(".for-{name} .badge.success")) == ["Excluded"]
        excluded += 1
      } else {
        expect tab.texts(css(".for-{name} .badge.danger")) == ["Get in"]
        if not is_drawn { only_elsewhere += 1 }
      }

      ways.push("{adult} {young}")
      seen.get_or_insert((adult == "-", young == "-"), 0) += 1
    }

    expect ways_in(tab) == ways.join(" ")
    expect tab.texts(css("#score")) == ["{excluded} of 3 species excluded"]
    heading = tab.texts(css(".story h2"))[0]
    is_clear_here = tab.count(css(".route")) == 0
    expect (heading == "Nothing gets in") == (excluded == 3)
    expect (heading == "Nothing gets in at this spot") == (is_clear_here and excluded < 3)
  }

  // Often both ages get in, or neither does, or just the adults, or just the young.
  expect seen.size == 4 and seen.all((_, count) => count > 20)
  expect only_elsewhere > 10
}
