import ./fence { Band, Fence }
import ./ground { Ground, Rock }
import ./moves { Kind, Place }
import ./samples { bare_fence, helpless, hood, level_ground, skirt }

// The kinds of move in the route that's found, of which there are none if the animal is kept out.
fn kinds(built: Fence, land: Ground, abilities: Abilities, way: Way) -> List<Kind> {
  (find_route(Section(built, land), abilities, way) else []).map(move => move.kind)
}

test "a jump, a climb and a reach add up, to the centimeter" {
  able = Abilities { ..helpless, jump_up: 100, climb: 80, reach: 20 }
  expect kinds(bare_fence, level_ground, able, :over) == [:jump, :climb, :reach]
  expect kinds(Fence { ..bare_fence, height: 201 }, level_ground, able, :over) == []
}

test "a hood stops a climber that can't reach its lip" {
  hooded = Fence { ..bare_fence, hood }
  climber = Abilities { ..helpless, climb: 300, reach: 49 }
  expect kinds(hooded, level_ground, climber, :over) == []
  expect kinds(hooded, level_ground, Abilities { ..climber, reach: 50 }, :over) == [:climb, :reach]
}

test "a low rock is a step to a tall one, which a climber doesn't need" {
  tall = Rock { distance: 100, width: 50, height: 130 }
  lone = Ground { ..level_ground, rocks: [tall] }
  steps = Ground { ..level_ground, rocks: [tall, Rock { distance: 250, width: 50, height: 60 }] }
  jumper = Abilities { ..helpless, jump_up: 70, jump_across: 100 }
  expect kinds(bare_fence, steps, jumper, :over) == [:jump, :jump, :jump]
  expect kinds(bare_fence, lone, jumper, :over) == []
  expect kinds(bare_fence, lone, Abilities { ..jumper, climb: 130 }, :over) == [:climb, :jump]
}

test "a jump and a climb add up on a rock as they do on mesh, to the centimeter" {
  boulder = Ground { ..level_ground, rocks: [Rock { distance: 100, width: 50, height: 125 }] }
  able = Abilities { ..helpless, jump_up: 85, jump_across: 100, climb: 40 }
  expect kinds(bare_fence, boulder, able, :over) == [:jump, :climb, :jump]
  expect kinds(bare_fence, boulder, Abilities { ..able, climb: 39 }, :over) == []
}

test "a rock is climbed from another that it touches" {
  (low, tall) =
    (Rock { distance: 150, width: 50, height: 75 }, Rock { distance: 100, width: 50, height: 150 })
  steps = Ground { ..level_ground, rocks: [low, tall] }
  built = Fence { ..bare_fence, height: 150, top_mesh: :sheet }
  climber = Abilities { ..helpless, jump_across: 100, climb: 75 }
  expect kinds(built, steps, climber, :over) == [:climb, :jump, :climb, :jump]
  expect kinds(built, steps, Abilities { ..climber, climb: 74 }, :over) == []
}

test "the lip is reached from a rock's top, or from its side" {
  smooth = Fence { ..bare_fence, height: 100, top_mesh: :sheet }
  climber = Abilities { ..helpless, climb: 60, reach: 50 }
  beside = Ground {
    ..level_ground,
    rocks: [Rock { distance: 30, width: 50, height: each(60, 150) }],
  }

  expect kinds(smooth, beside, climber, :over) == [:climb, :reach]

  // It needs the whole of its first reach too, up the rock, if it can climb only 10.
  expect kinds(smooth, beside, Abilities { ..climber, climb: 10 }, :over)
    == [:reach, :climb, :reach]
  expect kinds(smooth, beside, Abilities { ..climber, climb: 10, reach: 49 }, :over) == []
}

test "a reach up the fence adds to a climb, as a jump does" {
  able = Abilities { ..helpless, climb: 140, reach: 30 }
  expect kinds(bare_fence, level_ground, able, :over) == [:reach, :climb, :reach]
  expect kinds(Fence { ..bare_fence, height: 201 }, level_ground, able, :over) == []
}

// The rock's foot is 120 up the bank, so the animal can reach only from 104 to 146 cm of the fence.
fn route_from_above(bands: [Band]) -> List<Place> {
  built = Fence { ..bare_fence, lower_bands: [Band { mesh: :sheet, height: 60 }] + bands }
  bank = Ground { survey: [200, 0, 0, 0, 0], rocks: [Rock { distance: 12, width: 48, height: 10 }] }
  able = Abilities { ..helpless, reach: 20, squeeze: 40 }
  (find_route(Section(built, bank), able, :through) else []).map(move => move.to)
}

test "a reach down that falls short of the lowest coarse mesh gets to some that's higher" {
  expect route_from_above([Band { mesh: :netting, height: 50 }])[1..]
    == [:hold(:fence, 104), :inside(:through)]
}

test "from a hold above the coarse mesh, an animal lets itself down no farther than it must" {
  expect route_from_above([Band { mesh: :netting, height: 20 }])[1..]
    == [:hold(:fence, 104), :climbed(:fence, 80), :inside(:through)]
}

test "a jump can begin partway up a slope" {
  slope = Ground { survey: [0, 100, 200, 200, 200], rocks: [] }
  jumper = Abilities { ..helpless, jump_up: 163, jump_across: 137 }
  route = find_route(Section(bare_fence, slope), jumper, :over)
  expect route == [Move { kind: :jump, from: :ground(137), to: :inside(:over) }]
  expect kinds(bare_fence, slope, Abilities { ..jumper, jump_across: 136 }, :over) == []
}

test "coarse mesh high up lets in whatever can get past the sheet below it" {
  banded = Fence {
    ..bare_fence,
    lower_bands: [Band { mesh: :sheet, height: 90 }],
    top_mesh: :netting,
  }

  small = Abilities { ..helpless, climb: 300, reach: 89, jump_up: 89, squeeze: 40 }
  expect kinds(banded, level_ground, small, :through) == []
  expect kinds(banded, level_ground, Abilities { ..small, jump_up: 90 }, :through)
    == [:jump, :squeeze]
  expect kinds(Fence { ..banded, post_side: :outside }, level_ground, small, :through)
    == [:climb, :squeeze]
}

test "a skirt has to be tunneled under, or squeezed through" {
  skirted = Fence { ..bare_fence, skirt }
  digger = Abilities { ..helpless, dig: 20, tunnel: 50 }
  expect kinds(skirted, level_ground, digger, :under) == [:dig, :tunnel]
  expect kinds(skirted, level_ground, Abilities { ..digger, dig: 19 }, :under) == []
  expect kinds(skirted, level_ground, Abilities { ..digger, tunnel: 49 }, :under) == []

  scraper = Abilities { ..helpless, dig: 1, squeeze: 6 }
  expect kinds(skirted, level_ground, scraper, :under) == [:dig, :squeeze]
  expect kinds(bare_fence, level_ground, scraper, :under) == [:dig]
  expect kinds(bare_fence, level_ground, helpless, :under) == []
}
