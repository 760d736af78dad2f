import ./examples { usual_supplies }
import ./fence { Band }
import ./samples { bare_fence, hood, outline, skirt }

// It's 120 m round, which is exactly four rolls of fine mesh.
const triangle = outline([(0, 0), (30, 0), (30, 40)])
const butted = Supplies { ..usual_supplies, overlap: 0 }

fn quantities(built: Fence, stock: Supplies) -> List<Int> {
  materials(built, triangle, stock).map(line => line.quantity)
}

test "overlaps cost a fifth roll where four would just meet" {
  low = Fence { ..bare_fence, height: 120 }
  expect quantities(low, butted) == [4, 3, 38]
  expect quantities(low, usual_supplies) == [5, 3, 38]
}

test "a band that's taller than a roll takes more rows, which overlap too" {
  expect quantities(Fence { ..bare_fence, height: 230 }, usual_supplies)[0] == 10
  expect quantities(Fence { ..bare_fence, height: 231 }, usual_supplies)[0] == 15
}

test "an upper band needs room to lap over the one below" {
  stacked = Fence { ..bare_fence, height: 240, lower_bands: [Band { mesh: :fine, height: 120 }] }
  expect quantities(stacked, usual_supplies)[..2] == [5, 10]
}

test "the hood and the skirt need more than the fence's length, to wrap the corners" {
  lines = materials(Fence { ..bare_fence, hood, skirt }, triangle, butted)
  expect lines.map(line => line.quantity) == [8, 5, 5, 3, 38, 41]
  expect lines.map(line => line.cost(butted)) == [4320, 2100, 2700, 255, 1216, 389.50]
}
