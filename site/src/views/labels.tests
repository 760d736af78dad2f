import random
import test_tabs { BrowserTab, css, open_tab }
import ../page_steps { enter, is_inside, store_design }
import ../rules/design { Design }
import ../rules/random_designs { random_fence, random_ground }
import ../rules/samples { design_of }

with test_tabs

// Returns each pair of labels that print over one another.
fn clashes(tab: BrowserTab) -> List<Text> {
  (texts, boxes) = (tab.texts(css("#section text")), tab.bounding_boxes(css("#section text")))
  var found = List<Text>()
  for i, box in boxes {
    for j in 0..i {
      if box.overlaps(boxes[j]) { found.push("{texts[j]} and {texts[i]}") }
    }
  }

  found
}

test "the highest hood and its label are clear of the heading and the hint" {
  tab = open_tab("/")
  tab.resize(each(390, 1280), 800)
  enter(tab, "Fence height", "300")
  enter(tab, "Hood rise", "40")
  expect tab.is_visible("Hood, lip at 340 cm") and clashes(tab) == []
  expect not tab.bounding_box(css(".hood")).overlaps(tab.bounding_box(css(".hint")))
}

test "three thin bands have their names one above another" {
  tab = open_tab("/")
  tab.resize(each(390, 1280), 800)
  for _ in 0..2 { tab.click("Add a band") }
  for band in 1..=3 { enter(tab, "Band {band} height", "10") }
  expect tab.count(css(".part")) == 6 and clashes(tab) == []

  // The skirt comes first, then the bands from the ground up, and then the hood.
  tops = tab.bounding_boxes(css(".part")).map(box => box.y)
  expect (tops.size - 1).all_below(i => tops[i] > tops[i + 1])
}

// Pushes a random design's parts to the ends of their ranges, where they crowd together.
fn crowded_design(edit dice: random.Rng) -> Design {
  var fence = random_fence(edit dice), ground = random_ground(edit dice)
  fence.height = [50, 300, fence.height][dice.below(3)]
  fence.skirt.depth = [80, fence.skirt.depth][dice.below(2)]
  for edit band in fence.lower_bands {
    band.height = [10, 10, fence.height - 25, band.height][dice.below(4)]
  }

  if dice.below(2) == 0 { ground.survey.fill([-60, 100, 200][dice.below(3)]) }
  huddle = [10, 200, 400][dice.below(3)]
  for edit rock in ground.rocks {
    if dice.below(3) > 0 { rock.distance = huddle }
    rock.height = [10, 150, rock.height][dice.below(3)]
  }

  design_of(fence, ground)
}

test "no label is crossed, covered or cut off, however crowded the design" {
  set_time_limit(240s)
  width = each(390, 1280)
  tab = open_tab("/")
  tab.resize(width, 800)
  var dice = random.new(u64(width))
  for _ in 0..80 {
    design = crowded_design(edit dice)
    store_design(tab, design)
    expect tab.value("Fence height") == "{design.fence.height}"
    expect (design.fence, design.spots, clashes(tab)) == (design.fence, design.spots, [])

    // A step's number has a disc of its own, so it can be read even on the fence.
    frame = tab.bounding_box(css("#section"))
    parts = tab.bounding_boxes(css("#section :is(.band, .post, .hood, .knob, .egg)"))
    discs = tab.bounding_boxes(css("#section :is(.knob, .step circle)"))
    for box in tab.bounding_boxes(css("#section text:not(.step *)")) {
      expect is_inside(box, frame) and not (parts + discs).any(other => box.overlaps(other))
    }

    expect discs.all(box => is_inside(box, frame))

    // The soil, the rocks and the animals are drawn first.
    expect tab.count(css("#section text:has(~ polygon, ~ .route, ~ .turned-away)")) == 0
  }
}
