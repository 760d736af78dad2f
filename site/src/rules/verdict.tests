import ./examples { Preset, dune, usual_animals }

fn ways_in(preset: Preset, species: Species) -> List<Text> {
  verdict = judge(Section(preset.fence(), dune), usual_animals, species)
  verdict.routes.map(route => "{route.attempt.age.name} {route.attempt.way.name}")
}

test "each species finds its own way past the first draft" {
  expect ways_in(:first_draft, :rat) == ["young through"]
  expect ways_in(:first_draft, :cat) == ["adult over"]
  expect ways_in(:first_draft, :rabbit) == ["adult under"]
}

test "a species isn't excluded if only its young get in" {
  expect not judge(Section(Preset.first_draft.fence(), dune), usual_animals, :rat).is_excluded()
}

test "farm netting stops very little" {
  expect ways_in(:farm_netting, :rat).size == 6
  expect ways_in(:farm_netting, :cat) == ["adult over", "young over"]
  expect ways_in(:farm_netting, :rabbit)
    == ["adult over", "young through", "adult under", "young under"]
}

test "the full fence excludes all three" {
  expect ways_in(:full_exclusion, each(Species.rat, Species.cat, Species.rabbit)) == []
}
