import random
import ./animals { Age, Species }
import ./design { first_design }
import ./examples { Preset }
import ./random_designs { random_abilities, random_fence, random_ground }
import ./samples { design_of, rock_by_sheet, tall_rock_by_mesh }

const farm = Design { ..first_design, fence: Preset.farm_netting.fence() }

fn offered(plan: Design, age: Age, species: Species, way: Way) -> List<Fix> {
  fixes(plan, 0, Attempt { species, age, way })
}

test "a leap from a rock is stopped by the least round height, or by clearing the rock" {
  expect offered(first_design, :adult, :cat, :over) == [:raise(230), :clear_rock(0)]
}

test "a tunnel is stopped by a wider skirt or a deeper one" {
  laid = first_design.fence.skirt
  expect offered(first_design, :adult, :rabbit, :under)
    == [:skirt(Skirt { ..laid, width: 60 }), :skirt(Skirt { ..laid, depth: 75 })]
}

test "a fix that two ideas arrive at is offered once" {
  var plan = copy first_design
  plan.fence.skirt.is_fitted = false
  expect offered(plan, :adult, :cat, :under) == [:skirt(first_design.fence.skirt)]
}

test "the mesh that's offered is no finer than it has to be" {
  expect offered(farm, :young, :rabbit, :through) == [:finer_mesh(:welded)]
}

test "an animal that both climbs and jumps a fence needs height and a hood together" {
  expect offered(farm, :adult, :cat, :over) == [:raise_with_hood(230, 45)]
}

test "nothing is offered against an animal that nothing would stop" {
  var plan = copy first_design
  plan.animals.cat.adult.jump_up = 400
  expect offered(plan, :adult, :cat, :over) == []
}

test "a suggestion allows for a reach from a rock to the mesh" {
  expect offered(tall_rock_by_mesh(180, 10), :adult, :rabbit, :over)
    == [:raise(195), :hood(40), :clear_rock(0)]
}

// The fence is all sheet until it's raised.
test "so does the warning that a change lets another animal in" {
  var plan = rock_by_sheet(18)
  plan.fence.height = 100
  expect Fix.raise(150).opens(plan, 0)
    == Age.all.map(age => Attempt { species: :rat, age, way: :through })
}

fn is_open(plan: Design, way: Way) -> Bool {
  find_route(plan.section(0), plan.animals.rat.adult, way) is not none
}

fn sizes(now: Int, most: Int) -> List<Int> {
  List.filled_by(most - now + 1, i => now + i).filter(size => size == now or size % 5 == 0)
}

// Searches each size of each change afresh, and keeps the first that stops the adult rat.
fn plain_offer(plan: Design, way: Way) -> List<Fix> {
  (built, able) = (plan.fence, plan.animals.rat.adult)
  (heights, overhangs) = (sizes(built.height, 300), sizes(built.hood.overhang, 80))
  meshes = Mesh.all.reversed().filter(mesh => mesh.opening <= built.skirt.mesh.opening)
  mesh = meshes.first_where(each => each.opening < able.squeeze) else :sheet
  laid = Skirt { ..built.skirt, is_fitted: true, mesh }
  var ideas: List<List<Fix>> = match way {
    :over => [
      heights.map(height => Fix.raise(height)),
      overhangs.map(overhang => Fix.hood(overhang)),
      [:posts_inside],
      [:level_ground],
    ]
    :through => [Mesh.all.reversed().map(each => Fix.finer_mesh(each)), [:posts_inside]]
    :under => [
      sizes(laid.width, 150).map(width => Fix.skirt(Skirt { ..laid, width })),
      sizes(laid.depth, 80).map(depth => Fix.skirt(Skirt { ..laid, depth })),
    ]
  }

  if way == :over {
    for index in 0..plan.spots[0].ground.rocks.size { ideas.push([:clear_rock(index)]) }
  }

  var found = List<Fix>()
  for idea in ideas {
    fix = idea.first_where(each => not is_open(each.applied_to(plan, 0), way)) else continue
    if not found.has(fix) { found.push(fix) }
  }

  if way != :over or not found.is_empty() { return found }
  for height in heights {
    for overhang in overhangs {
      fix = Fix.raise_with_hood(height, overhang)
      if not is_open(fix.applied_to(plan, 0), way) { return [fix] }
    }
  }

  []
}

test "the suggestions are those that trying every size finds" {
  set_time_limit(120s)
  var dice = random.new(4), together = 0, hopeless = 0
  for _ in 0..400 {
    var plan = design_of(random_fence(edit dice), random_ground(edit dice))

    // A strong climber may take both height and a hood to stop, or have too long a reach for any.
    able = random_abilities(edit dice)
    climber = Abilities { ..able, climb: 900, reach: dice.below(100) }
    plan.animals.rat.adult = if dice.below(2) == 0 { able } else { climber }
    for way in Way.all {
      if not is_open(plan, way) { continue }
      found = offered(plan, :adult, :rat, way)
      expect (plan, found) == (plan, plain_offer(plan, way))
      if found is [:raise_with_hood(_, _)] { together += 1 }
      if found.is_empty() { hopeless += 1 }
    }
  }

  // The comparison says little unless the rarer answers come up.
  expect together > 10 and hopeless > 5
}
