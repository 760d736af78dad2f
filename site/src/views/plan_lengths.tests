// Measures the lengths that Chromium draws in the plan, on plots of every shape.
import random
import test_tabs { BoundingBox, BrowserTab, css, open_tab }
import ../drawing/geometry { Point }
import ../page_steps { Medium, is_inside, open_on, store_design }
import ../rules/design { Design, first_design }
import ../rules/perimeter { Perimeter, Taped }
import ../rules/random_designs { random_perimeter, randomly_taped }
import ../rules/samples { outline, with_tapes }
import ../rules/spots { add_spot }
import ../wording/amounts { meters }
import ../wording/sides { length_label }

with test_tabs

// It has four sides, is of any proportions, leans a little, and goes round either way.
fn random_field(edit dice: random.Rng) -> Perimeter {
  most = [60, 600, 9000][dice.below(3)]
  (east, north, lean) = (5 + dice.below(most), 5 + dice.below(most), dice.below(most / 20))
  corners = [(0, 0), (lean, north), (east + lean, north), (east, 0)]
  if dice.below(2) == 0 { outline(corners) } else { outline(corners.reversed()) }
}

// Each spot is at the middle of a side, where its length would go.
fn surveyed(perimeter: Perimeter, spot_count: Int) -> Design {
  var design = Design { ..first_design, perimeter }
  design.spots[0].position = perimeter.sides()[0].middle()
  for _ in 1..spot_count { add_spot(edit design.spots, perimeter) }
  design
}

fn middle_of(box: BoundingBox) -> Point {
  Point { x: box.x + box.width / 2.0, y: box.y + box.height / 2.0 }
}

// Returns the pixels from a box to each side, by trying points along it.
fn gaps(box: BoundingBox, corners: [Point]) -> List<F64> {
  List.filled_by(corners.size, side => {
    var least = 9999.0
    for step in 0..=400 {
      at = corners[side].part_way(corners[(side + 1) % corners.size], F64(step) / 400.0)
      x = at.x.clamp(box.x, box.x + box.width)
      y = at.y.clamp(box.y, box.y + box.height)
      least = min(least, at.distance_to(Point { x, y }))
    }

    least
  })
}

// Returns the lengths that the plan shows, once it has checked where each one stands.
fn checked_lengths(tab: BrowserTab, design: Design) -> List<Text> {
  store_design(tab, design)
  frame = tab.bounding_box(css("#plan"))
  (texts, boxes) = (tab.texts(css("#plan > text")), tab.bounding_boxes(css("#plan > text")))
  handles = tab.bounding_boxes(css("#plan :is(.knob, .place, .shape, .shown .ring, .tag)"))
  corners = tab.bounding_boxes(css("#plan .knob")).map(middle_of)
  labels = design.perimeter.sides().map(length_label)

  for i, box in boxes {
    text = texts[i]
    expect (text, is_inside(box, frame)) == (text, true)
    expect (text, (boxes[..i] + handles).count(other => box.overlaps(other))) == (text, 0)

    // The first text is the arrow to the north, which has no side.
    if i == 0 { continue }
    middle = BoundingBox { x: middle_of(box).x, y: middle_of(box).y, width: 0.0, height: 0.0 }
    for away in [gaps(box, corners), gaps(middle, corners)] {
      nearest = List.filled_by(away.size, side => side).sorted_by(side => away[side])[0]
      expect (labels[nearest], away[nearest] > 1.0) == (text, true)
    }
  }

  texts[1..]
}

test "every length that's shown is whole, is clear of all else, and is nearest its own side" {
  set_time_limit(240s)
  (medium, seed) = each((Medium.wide_screen, 4), (Medium.phone, 3), (Medium.paper, 5))
  tab = open_on(medium)
  var dice = random.new(seed), shown = 0
  for _ in 0..40 {
    perimeter = randomly_taped(edit dice, random_perimeter(edit dice))
    shown += checked_lengths(tab, surveyed(perimeter, [1, 4, 20][dice.below(3)])).size
  }

  expect shown >= 40
}

test "on a plot of four sides, none that's drawn as long as a third of the plan loses its length" {
  set_time_limit(240s)
  (medium, seed) = each((Medium.wide_screen, 4), (Medium.phone, 3), (Medium.paper, 5))
  tab = open_on(medium)
  var dice = random.new(seed)
  for _ in 0..40 {
    perimeter = randomly_taped(edit dice, random_field(edit dice))
    shown = checked_lengths(tab, surveyed(perimeter, 1 + dice.below(4)))
    corners = tab.bounding_boxes(css("#plan .knob")).map(middle_of)
    third = tab.bounding_box(css("#plan")).width / 3.0
    for i, side in perimeter.sides() {
      if corners[i].distance_to(corners[(i + 1) % 4]) >= third {
        expect (perimeter, shown.has(length_label(side))) == (perimeter, true)
      }
    }
  }
}

test "a length that has no room on the level stands upright, and one that has none at all is left out" {
  set_time_limit(120s)
  tab = open_on(each(Medium.wide_screen, Medium.phone, Medium.paper))
  wide = with_tapes(outline([(0, 0), (0, 100), (400, 100), (400, 0)]), [104.5, none, 110.25])
  expect checked_lengths(tab, surveyed(wide, 1))
    == ["104.5 m taped", "400 m", "110.25 m taped", "400 m"]

  // B–C runs between the other two long sides, a meter or two from each.
  folded = outline([(0, 0), (100, 0), (0, 2), (90, 2)])
  expect not checked_lengths(tab, surveyed(folded, 1)).has("100.02 m")
  expect folded.sides()[1].length() == 10_002
}

test "taped labels are in sight, and clear of the corners and the markers, even at the plan's edge" {
  set_time_limit(120s)
  wide = outline([(0, 0), (0, 100), (300, 100), (300, 0)])
  tab = open_tab("/")
  tab.resize(each(390, 1280), 800)
  cases: List<(Perimeter, Taped)> = [(first_design.perimeter, 90.25), (wide, 29_999.99)]
  for (perimeter, figure) in cases {
    taped = with_tapes(perimeter, perimeter.corners.map(_ => some(figure)))
    expect checked_lengths(tab, surveyed(taped, 8)).size == perimeter.corners.size
  }
}

test "on a wide plot, every length is whole" {
  set_time_limit(120s)
  tab = open_on(each(Medium.wide_screen, Medium.laptop, Medium.phone, Medium.paper))
  for (corners, lengths) in [
    ([(0, 0), (5, 150), (400, 150), (400, 0)], "150.09 m, 395 m, 150 m, 400 m"),
    ([(0, 0), (7, 311), (1200, 320), (1210, 3)], "311.08 m, 1193.04 m, 317.16 m, 1210.01 m"),
  ] {
    design = Design { ..first_design, perimeter: outline(corners) }
    expect checked_lengths(tab, design).join(", ") == lengths
  }
}

test "on a narrow plot, a taped length stands outside its own side, whichever way the corners go" {
  set_time_limit(120s)
  tab = open_on(each(Medium.wide_screen, Medium.phone, Medium.paper))
  cases: List<(Int, Int, Taped, Taped)> = [(20, 150, 158, 190), (40, 80, 95, 101.5)]
  for (east, north, at_east, at_west) in cases {
    counterclockwise = outline([(0, 0), (east, 0), (east, north), (0, north)])
    clockwise = outline([(0, 0), (0, north), (east, north), (east, 0)])
    for perimeter in [
      with_tapes(counterclockwise, [none, at_east, none, at_west]),
      with_tapes(clockwise, [at_west, none, at_east, none]),
    ] {
      _ = checked_lengths(tab, Design { ..first_design, perimeter })
      fence = tab.bounding_box(css("#plan polygon"))
      right = tab.bounding_box(css("#plan > text", text: "{meters(at_east.units)} taped"))
      left = tab.bounding_box(css("#plan > text", text: "{meters(at_west.units)} taped"))
      expect left.x + left.width < fence.x and fence.x + fence.width < right.x
    }
  }
}
