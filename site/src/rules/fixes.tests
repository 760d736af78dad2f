import ./animals { Age }
import ./design { first_design }
import ./examples { Preset }

const farm = Design { ..first_design, fence: Preset.farm_netting.fence() }

fn offered(plan: Design, age: Age, species: Species, way: Way) -> List<Fix> {
  fixes(plan, Attempt { species, age, way })
}

test "a leap from a rock is stopped by the least round height, or by clearing the rock" {
  expect offered(first_design, :adult, :cat, :over) == [:raise(230), :clear_rock(0)]
}

test "a tunnel is stopped by a wider skirt or a deeper one" {
  laid = first_design.fence.skirt
  expect offered(first_design, :adult, :rabbit, :under)
    == [:skirt(Skirt { ..laid, width: 60 }), :skirt(Skirt { ..laid, depth: 75 })]
}

test "a fix that two ideas arrive at is offered once" {
  var plan = copy first_design
  plan.fence.skirt.is_fitted = false
  expect offered(plan, :adult, :cat, :under) == [:skirt(first_design.fence.skirt)]
}

test "the mesh that's offered is no finer than it has to be" {
  expect offered(farm, :young, :rabbit, :through) == [:finer_mesh(:welded)]
}

test "an animal that both climbs and jumps a fence needs height and a hood together" {
  expect offered(farm, :adult, :cat, :over) == [:raise_with_hood(230, 45)]
}

test "nothing is offered against an animal that nothing would stop" {
  var plan = copy first_design
  plan.animals.cat.adult.jump_up = 400
  expect offered(plan, :adult, :cat, :over) == []
}
