import ./design { Design, first_design }
import ./examples { Preset, dune, usual_animals }
import ./samples { bank_by_sheet, rock_by_sheet, tall_rock_by_mesh }

fn ways_in(preset: Preset, species: Species) -> List<Text> {
  ways_past(Design { ..first_design, fence: preset.fence() }, species)
}

fn ways_past(design: Design, species: Species) -> List<Text> {
  verdict = judge(design.section(0), design.animals, species)
  verdict.routes.map(route => "{route.attempt.age.name} {route.attempt.way.name}")
}

test "each species finds its own way past the first draft" {
  expect ways_in(:first_draft, :rat) == ["young through"]
  expect ways_in(:first_draft, :cat) == ["adult over"]
  expect ways_in(:first_draft, :rabbit) == ["adult under"]
}

test "a species isn't excluded if only its young get in" {
  expect not judge(Section(Preset.first_draft.fence(), dune), usual_animals, :rat).is_excluded()
}

test "farm netting stops very little" {
  expect ways_in(:farm_netting, :rat).size == 6
  expect ways_in(:farm_netting, :cat) == ["adult over", "young over"]
  expect ways_in(:farm_netting, :rabbit)
    == ["adult over", "young through", "adult under", "young under"]
}

test "the full fence excludes all three" {
  expect ways_in(:full_exclusion, each(Species.rat, Species.cat, Species.rabbit)) == []
}

test "a rabbit reaches the mesh from a rock's side, and climbs on from there" {
  expect ways_past(tall_rock_by_mesh(each(190, 191), 10), :rabbit) == ["adult over"]
  expect ways_past(tall_rock_by_mesh(192, 10), :rabbit) == []
}

test "mesh that's exactly a reach away from a rock is reached" {
  expect ways_past(tall_rock_by_mesh(180, 15), :rabbit) == ["adult over"]
  expect ways_past(tall_rock_by_mesh(180, 16), :rabbit) == []
}

test "a rat that can't jump from a rock's top to coarse mesh reaches it" {
  expect ways_past(rock_by_sheet(each(14, 18)), :rat) == ["adult through", "young through"]
  expect ways_past(rock_by_sheet(19), :rat) == []
}

test "a rat that can't jump from a bank to the top of the fence reaches it" {
  expect ways_past(bank_by_sheet(111), :rat) == ["adult over", "young over"]
  expect ways_past(bank_by_sheet(112), :rat) == []
}
