import random
import ./design { Design, first_design }
import ./examples { usual_supplies }
import ./fence { Band, BandHeight, LowerBands }
import ./random_designs { random_fence, random_perimeter, random_supplies, randomly_taped }
import ./samples { bare_fence, hood, outline, skirt }
import ./supplies { Roll }

// It's 120 m round, which is exactly four rolls of fine mesh.
const triangle = outline([(0, 0), (30, 0), (30, 40)])
const butted = Supplies { ..usual_supplies, overlap: 0 }

fn quantities(built: Fence, stock: Supplies) -> List<Int> {
  materials(built, triangle, stock).map(line => line.quantity)
}

test "overlaps cost a fifth roll where four would just meet" {
  low = Fence { ..bare_fence, height: 120 }
  expect quantities(low, butted) == [4, 3, 38]
  expect quantities(low, usual_supplies) == [5, 3, 38]
}

test "a band that's taller than a roll takes more rows, which overlap too" {
  expect quantities(Fence { ..bare_fence, height: 230 }, usual_supplies)[0] == 10
  expect quantities(Fence { ..bare_fence, height: 231 }, usual_supplies)[0] == 15
}

test "an upper band needs room to lap over the one below" {
  stacked = Fence { ..bare_fence, height: 240, lower_bands: [Band { mesh: :aviary, height: 120 }] }
  expect quantities(stacked, usual_supplies)[..2] == [5, 10]
}

test "the hood and the skirt need more than the fence's length, to wrap the corners" {
  lines = materials(Fence { ..bare_fence, hood, skirt }, triangle, butted)
  expect lines.map(line => line.quantity) == [8, 5, 5, 3, 38, 41]
  expect lines.map(line => line.cost(butted)) == [4320, 2100, 2700, 255, 1216, 389.50]
}

// Returns the mesh and the height of each stretch of one mesh, going up a centimeter at a time.
fn stretches(built: Fence) -> List<(Mesh, Int)> {
  laid = built.lower_bands.flat_map(band => List.filled(band.height, band.mesh))
  var found = List<(Mesh, Int)>()
  for level in 0..built.height {
    mesh = laid.get(level) else built.top_mesh
    if found.last()?.0 == mesh { found[found.size - 1].1 += 1 } else { found.push((mesh, 1)) }
  }

  found
}

test "each stretch of one mesh takes the fewest whole rolls, however many bands it has" {
  var dice = random.new(2), joined = 0
  for _ in 0..2000 {
    built = random_fence(edit dice)
    stock = Supplies { ..usual_supplies, overlap: dice.below(26) }
    var needed = List<Int>()
    for index, (mesh, height) in stretches(built) {
      roll = stock.roll(mesh)
      var rows = 1, rolls = 1
      laps = if index == 0 { 0 } else { 1 }
      while rows * roll.width < height + (rows - 1 + laps) * stock.overlap { rows += 1 }
      while rolls * roll.meters * 100 < 12_000 + rolls * stock.overlap { rolls += 1 }
      needed.push(rows * rolls)
    }

    lines = materials(built, triangle, stock)
    listed = lines.filter(line => line.item is :rolls(part, _) and part is not :hood | :skirt)
    expect (built, listed.map(line => line.quantity)) == (built, needed)
    if needed.size < built.panels().size { joined += 1 }
  }

  // The comparison says little unless bands often share a mesh.
  expect joined > 200
}

// Lays rolls end to end and then side by side, until the strip is covered.
fn rolls_for(roll: Roll, lap: Int, width: Int, length: Int) -> Int {
  var along = 0, laid = 0
  while laid < length {
    along += 1
    laid += roll.meters * 100 - lap
  }

  var rows = 1, covered = Int(roll.width)
  while covered < width {
    rows += 1
    covered += roll.width - lap
  }

  along * rows
}

// Returns each line's quantity and price, worked out without any of the code that it checks.
fn plain_order(built: Fence, perimeter: Perimeter, stock: Supplies) -> List<(Int, Money)> {
  (corners, lap) = (perimeter.corners.size, stock.overlap)
  var length = 0, posts = 0
  for i, from in perimeter.corners {
    to = perimeter.corners[(i + 1) % corners]
    square = ((to.east - from.east).pow(2) + (to.north - from.north).pow(2)) * 10_000
    taped = from.taped?.units else 0
    side = max(F64(square).sqrt().ceil(), F64(taped))
    length += side.to_int() else panic("a side has a length")
    posts += max((side / F64(built.post_spacing)).ceil().to_int() else panic("it has bays"), 1)
  }

  // Each strip has a mesh, a width with its lap, and a distance that it sticks out.
  var strips = List<(Mesh, Int, Int)>()
  for (mesh, height) in stretches(built) {
    strips.push((mesh, if strips.is_empty() { height } else { height + lap }, 0))
  }

  (cap, apron) = (built.hood, built.skirt)
  if cap.is_fitted {
    strips.push((:sheet, cap.rise + cap.overhang + lap, cap.overhang))
  }

  if apron.is_fitted {
    strips.push((apron.mesh, apron.depth + apron.width + lap, apron.width))
  }

  var order = List<(Int, Money)>()
  for (mesh, width, out) in strips {
    roll = stock.rolls[Int(mesh)]
    order.push((rolls_for(roll, lap, width, length + corners * 2 * out), roll.price))
  }

  order += [(corners, stock.corner_post), (posts - corners, stock.line_post)]
  if cap.is_fitted { order.push((posts, stock.bracket)) }
  order
}

test "the whole list and its total match a plain count, for any perimeter and any supplier" {
  set_time_limit(120s)
  var dice = random.new(8)
  is_taped = each(false, true)
  for _ in 0..1000 {
    var design = Design {
      ..first_design,
      fence: random_fence(edit dice),
      perimeter: random_perimeter(edit dice),
      supplies: random_supplies(edit dice),
    }

    if is_taped {
      design.perimeter = randomly_taped(edit dice, design.perimeter)
    }

    order = plain_order(design.fence, design.perimeter, design.supplies)
    needed = order.map(((quantity, price)) => (quantity, price * quantity))
    listed = design.materials().map(line => (line.quantity, line.cost(design.supplies)))
    expect (design, listed) == (design, needed)
    expect design.cost() == needed.sum(line => line.1)
  }
}

// Returns the fence with a new seam at this level, or none if its bands leave no room for one.
fn split_at(built: Fence, level: Int) -> Fence? {
  var bands: List<Band> = built.lower_bands
  index = try built.panels().find_where(panel => panel.bottom + 10 <= level < panel.top)
  panel = built.panels()[index]
  lower = Band { mesh: panel.mesh, height: level - panel.bottom }
  if index < bands.size {
    bands[index].height = try BandHeight.of(bands[index].height - lower.height)
  }

  bands.insert(index, lower)
  Fence { ..built, lower_bands: try LowerBands.of(bands) }
}

fn bill(built: Fence) -> List<(Int, Money)> {
  lines = materials(built, triangle, usual_supplies)
  lines.map(line => (line.quantity, line.cost(usual_supplies)))
}

test "splitting a band in two of the same mesh changes no quantity and no cost" {
  var dice = random.new(3), splits = 0
  for _ in 0..2000 {
    built = random_fence(edit dice)
    split = split_at(built, dice.below(built.height)) else continue
    expect (split, bill(split)) == (split, bill(built))
    splits += 1
  }

  expect splits > 1000
}
