import ./samples { bare_fence, hood }

const banded = Fence {
  ..bare_fence,
  lower_bands: [Band { mesh: :aviary, height: 60 }, Band { mesh: :sheet, height: 50 }],
}

// The claims and the plain model both take a mesh's opening from this table.
test "each mesh has the opening that its name gives" {
  for mesh in Mesh.all {
    name = if mesh.opening == 0 { "Smooth steel sheet" } else { "{mesh.opening} mm " }
    expect mesh.label.starts_with(name)
  }
}

test "the top band fills the height that the lower bands leave" {
  expect banded.panels() == [
    Panel { mesh: :aviary, bottom: 0, top: 60 },
    Panel { mesh: :sheet, bottom: 60, top: 110 },
    Panel { mesh: :fine, bottom: 110, top: 200 },
  ]
}

test "a low fence cuts its bands short" {
  expect Fence { ..banded, height: 80 }.panels().map(panel => panel.top) == [60, 80]
  expect Fence { ..banded, height: 60 }.panels().map(panel => panel.top) == [60]
}

test "a run has the numbers of the bands that are built" {
  bands = banded.lower_bands + [Band { mesh: :sheet, height: 40 }]
  expect Fence { ..banded, lower_bands: bands }.runs() == [
    Run { first: 0, last: 0, mesh: :aviary, bottom: 0, top: 60 },
    Run { first: 1, last: 2, mesh: :sheet, bottom: 60, top: 150 },
    Run { first: 3, last: 3, mesh: :fine, bottom: 150, top: 200 },
  ]
  expect Fence { ..banded, lower_bands: bands, height: 110 }.runs().map(run => run.last) == [0, 1]
}

test "a hood moves the lip up and out only while it's fitted" {
  hooded = Fence { ..bare_fence, hood }
  expect (hooded.lip_distance(), hooded.lip_height()) == (40, 230)
  expect (bare_fence.lip_distance(), bare_fence.lip_height()) == (0, 200)
}

test "adding a band splits the top one, while there's room" {
  var fence = copy banded
  fence.add_band()
  expect fence.panels().map(panel => panel.top) == [60, 110, 155, 200]
  expect not fence.can_add_band()
  expect not Fence { ..banded, height: 125 }.can_add_band()
}
