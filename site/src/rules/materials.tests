import random
import ./examples { usual_supplies }
import ./fence { Band, BandHeight, LowerBands }
import ./random_designs { random_fence }
import ./samples { bare_fence, hood, outline, skirt }

// It's 120 m round, which is exactly four rolls of fine mesh.
const triangle = outline([(0, 0), (30, 0), (30, 40)])
const butted = Supplies { ..usual_supplies, overlap: 0 }

fn quantities(built: Fence, stock: Supplies) -> List<Int> {
  materials(built, triangle, stock).map(line => line.quantity)
}

test "overlaps cost a fifth roll where four would just meet" {
  low = Fence { ..bare_fence, height: 120 }
  expect quantities(low, butted) == [4, 3, 38]
  expect quantities(low, usual_supplies) == [5, 3, 38]
}

test "a band that's taller than a roll takes more rows, which overlap too" {
  expect quantities(Fence { ..bare_fence, height: 230 }, usual_supplies)[0] == 10
  expect quantities(Fence { ..bare_fence, height: 231 }, usual_supplies)[0] == 15
}

test "an upper band needs room to lap over the one below" {
  stacked = Fence { ..bare_fence, height: 240, lower_bands: [Band { mesh: :aviary, height: 120 }] }
  expect quantities(stacked, usual_supplies)[..2] == [5, 10]
}

test "the hood and the skirt need more than the fence's length, to wrap the corners" {
  lines = materials(Fence { ..bare_fence, hood, skirt }, triangle, butted)
  expect lines.map(line => line.quantity) == [8, 5, 5, 3, 38, 41]
  expect lines.map(line => line.cost(butted)) == [4320, 2100, 2700, 255, 1216, 389.50]
}

// Returns the mesh and the height of each stretch of one mesh, going up a centimeter at a time.
fn stretches(built: Fence) -> List<(Mesh, Int)> {
  laid = built.lower_bands.flat_map(band => List.filled(band.height, band.mesh))
  var found = List<(Mesh, Int)>()
  for level in 0..built.height {
    mesh = laid.get(level) else built.top_mesh
    if found.last()?.0 == mesh { found[found.size - 1].1 += 1 } else { found.push((mesh, 1)) }
  }

  found
}

test "each stretch of one mesh takes the fewest whole rolls, however many bands it has" {
  var dice = random.new(2), joined = 0
  for _ in 0..2000 {
    built = random_fence(edit dice)
    stock = Supplies { ..usual_supplies, overlap: dice.below(26) }
    var needed = List<Int>()
    for index, (mesh, height) in stretches(built) {
      roll = stock.roll(mesh)
      var rows = 1, rolls = 1
      laps = if index == 0 { 0 } else { 1 }
      while rows * roll.width < height + (rows - 1 + laps) * stock.overlap { rows += 1 }
      while rolls * roll.meters * 100 < 12_000 + rolls * stock.overlap { rolls += 1 }
      needed.push(rows * rolls)
    }

    lines = materials(built, triangle, stock)
    listed = lines.filter(line => line.item is :rolls(part, _) and part is not :hood | :skirt)
    expect (built, listed.map(line => line.quantity)) == (built, needed)
    if needed.size < built.panels().size { joined += 1 }
  }

  // The comparison says little unless bands often share a mesh.
  expect joined > 200
}

// Returns the fence with a new seam at this level, or none if its bands leave no room for one.
fn split_at(built: Fence, level: Int) -> Fence? {
  var bands: List<Band> = built.lower_bands
  index = try built.panels().find_where(panel => panel.bottom + 10 <= level < panel.top)
  panel = built.panels()[index]
  lower = Band { mesh: panel.mesh, height: level - panel.bottom }
  if index < bands.size {
    bands[index].height = try BandHeight.of(bands[index].height - lower.height)
  }

  bands.insert(index, lower)
  Fence { ..built, lower_bands: try LowerBands.of(bands) }
}

fn bill(built: Fence) -> List<(Int, Money)> {
  lines = materials(built, triangle, usual_supplies)
  lines.map(line => (line.quantity, line.cost(usual_supplies)))
}

test "splitting a band in two of the same mesh changes no quantity and no cost" {
  var dice = random.new(3), splits = 0
  for _ in 0..2000 {
    built = random_fence(edit dice)
    split = split_at(built, dice.below(built.height)) else continue
    expect (split, bill(split)) == (split, bill(built))
    splits += 1
  }

  expect splits > 1000
}
