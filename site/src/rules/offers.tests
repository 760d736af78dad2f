import random
import ./animals { Abilities, Age, Species }
import ./design { first_design }
import ./examples { Preset }
import ./fence { Mesh, Skirt }
import ./indexes { indexes }
import ./moves { Way }
import ./random_designs { random_abilities, random_survey, randomly_taped }
import ./samples { rock_by_sheet, tall_rock_by_mesh }
import ./warnings { Warning, warnings }

const farm = Design { ..first_design, fence: Preset.farm_netting.fence() }

fn offered(design: Design, age: Age, species: Species, way: Way) -> List<Fix> {
  fixes(Report(design), 0, Attempt { species, age, way })
}

test "a leap from a rock is stopped by the least round height, or by clearing the rock" {
  expect offered(first_design, :adult, :cat, :over) == [:raise(230), :clear_rock(0)]
}

test "a tunnel is stopped by a wider skirt or a deeper one" {
  laid = first_design.fence.skirt
  expect offered(first_design, :adult, :rabbit, :under)
    == [:skirt(Skirt { ..laid, width: 60 }), :skirt(Skirt { ..laid, depth: 75 })]
}

test "a fix that two ideas arrive at is offered once" {
  var design = copy first_design
  design.fence.skirt.is_fitted = false
  expect offered(design, :adult, :cat, :under) == [:skirt(first_design.fence.skirt)]
}

test "the mesh that's offered is no finer than it has to be" {
  expect offered(farm, :young, :rabbit, :through) == [:finer_mesh(:welded)]
}

test "an animal that both climbs and jumps a fence needs height and a hood together" {
  expect offered(farm, :adult, :cat, :over) == [:raise_with_hood(230, 45)]
}

test "nothing is offered against an animal that nothing would stop" {
  var design = copy first_design
  design.animals.cat.adult.jump_up = 400
  expect offered(design, :adult, :cat, :over) == []
}

test "a suggestion allows for a reach from a rock to the mesh" {
  expect offered(tall_rock_by_mesh(180, 10), :adult, :rabbit, :over)
    == [:raise(195), :hood(40), :clear_rock(0)]
}

// The fence is all sheet until it's raised.
test "so does the warning that a change lets another animal in" {
  var design = rock_by_sheet(18)
  design.fence.height = 100
  expect warnings(Fix.raise(150), Report(design), 0) == Age.all.map(age => Warning {
    attempt: Attempt { species: :rat, age, way: :through },
    spots: [0],
  })
}

fn is_open(design: Design, spot: Size, attempt: Attempt) -> Bool {
  find_route(design.section(spot), attempt.abilities(design.animals), attempt.way) is not none
}

fn is_open_anywhere(design: Design, attempt: Attempt) -> Bool {
  design.spots.size.any_below(spot => is_open(design, spot, attempt))
}

fn sizes(now: Int, most: Int) -> List<Int> {
  List.filled_by(most - now + 1, i => now + i).filter(size => size == now or size % 5 == 0)
}

// Searches each size of each change afresh, and keeps the first that stops the adult rat.
fn plain_offer(design: Design, shown: Size, attempt: Attempt) -> List<Fix> {
  way = attempt.way
  (built, able) = (design.fence, design.animals.rat.adult)
  (heights, overhangs) = (sizes(built.height, 300), sizes(built.hood.overhang, 80))
  meshes = Mesh.all.reversed().filter(mesh => mesh.opening <= built.skirt.mesh.opening)
  mesh = meshes.first_where(each => each.opening < able.squeeze) else :sheet
  laid = Skirt { ..built.skirt, is_fitted: true, mesh }
  var ideas: List<List<Fix>> = match way {
    :over => [
      heights.map(height => Fix.raise(height)),
      overhangs.map(overhang => Fix.hood(overhang)),
      [:posts_inside],
    ]
    :through => [Mesh.all.reversed().map(each => Fix.finer_mesh(each)), [:posts_inside]]
    :under => [
      sizes(laid.width, 150).map(width => Fix.skirt(Skirt { ..laid, width })),
      sizes(laid.depth, 80).map(depth => Fix.skirt(Skirt { ..laid, depth })),
    ]
  }

  var found = List<Fix>()
  for idea in ideas {
    fix = idea.first_where(each => not is_open_anywhere(each.applied_to(design, shown), attempt))
      else continue
    if not found.has(fix) { found.push(fix) }
  }

  if way != :over { return found }
  clearings = List.filled_by(design.spots[shown].ground.rocks.size, index => Fix.clear_rock(index))
  for fix in [Fix.level_ground] + clearings {
    if not is_open(fix.applied_to(design, shown), shown, attempt) { found.push(fix) }
  }

  if found.any(fix => not is_open_anywhere(fix.applied_to(design, shown), attempt)) { return found }
  for height in heights {
    for overhang in overhangs {
      fix = Fix.raise_with_hood(height, overhang)
      if not is_open_anywhere(fix.applied_to(design, shown), attempt) { return [fix] + found }
    }
  }

  found
}

// Checks what's offered against the adult rat at a random spot, and returns each way's offers.
fn checked_offers(edit dice: random.Rng, spot_count: Int) -> List<List<Offer>> {
  var design = random_survey(edit dice, spot_count)
  shown = dice.below(spot_count)

  // A strong climber may take both height and a hood to stop, or have too long a reach for any.
  able = random_abilities(edit dice)
  climber = Abilities { ..able, climb: 900, reach: dice.below(100) }
  design.animals.rat.adult = if dice.below(2) == 0 { able } else { climber }
  report = Report(design)
  var all = List<List<Offer>>()
  for way in Way.all {
    attempt = Attempt { species: :rat, age: :adult, way }
    if not is_open(design, shown, attempt) { continue }
    wanted = plain_offer(design, shown, attempt).map(fix => Offer {
      fix,
      still_open: indexes(spot_count)
        .filter(spot => is_open(fix.applied_to(design, shown), spot, attempt)),
    })

    expect (design, shown, offers(report, shown, attempt)) == (design, shown, wanted)
    all.push(wanted)
  }

  all
}

test "the suggestions are those that trying every size finds" {
  set_time_limit(120s)
  var dice = random.new(4), all = List<List<Offer>>()
  for _ in 0..400 { all += checked_offers(edit dice, 1) }

  // The comparison says little unless the rarer answers come up.
  expect all.count(found => found is [Offer { fix: :raise_with_hood(_, _), .. }]) > 10
  expect all.count(found => found.is_empty()) > 5
}

test "with several spots, they're those that trying every size at every spot finds" {
  set_time_limit(120s)
  var dice = random.new(12), all = List<List<Offer>>()
  for round in 0..400 { all += checked_offers(edit dice, 2 + round % 3) }
  expect all.count(found => found.any(offer => not offer.still_open.is_empty())) > 10
  expect all.count(found => found is [Offer { fix: :raise_with_hood(_, _), .. }]) > 10
  expect all.any(found => found is [Offer { fix: :raise_with_hood(_, _), .. }, _, ..])
}

test "taping the sides changes no verdict, no suggestion and no warning" {
  set_time_limit(120s)
  var dice = random.new(13), compared = 0
  for round in 0..100 {
    design = random_survey(edit dice, 1 + round % 3)
    shown = dice.below(design.spots.size)
    level = Report(design)
    taped = Report(Design { ..design, perimeter: randomly_taped(edit dice, design.perimeter) })
    expect taped.standings() == level.standings()
    for route in level.drawn_at(shown, none) {
      wanted = offers(level, shown, route.attempt)
      expect offers(taped, shown, route.attempt) == wanted
      for offer in wanted {
        expect warnings(offer.fix, taped, shown) == warnings(offer.fix, level, shown)
        compared += 1
      }
    }
  }

  expect compared > 100
}
