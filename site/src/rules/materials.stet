// The list of what to buy.
import ./fence { Fence, Level, Mesh, Run, runs_ignore_seams }
import ./perimeter { Perimeter }
import ./supplies { Layout, Money, Strip, Supplies, goes_across, goes_round }

pub type Part = bands(first: Size, last: Size) | hood | skirt
pub type Item = rolls(Part, Layout) | corner_post | line_post | bracket
pub data Line { item: Item, quantity: Int }

// Whether the list has enough whole rolls of the right mesh for a part, overlaps included.
spec fn covers(
  lines: [Line],
  supplies: Supplies,
  part: Part,
  mesh: Mesh,
  width: Int,
  length: Int,
) -> Bool {
  any line in lines {
    line.item is :rolls(listed, layout)
      and listed == part
      and layout.strip.mesh == mesh
      and line.quantity == layout.rows * layout.rolls_per_row
      and goes_round(layout.rolls_per_row, supplies.roll(mesh), supplies.overlap, length)
      and goes_across(layout.rows, supplies.roll(mesh), supplies.overlap, width)
  }
}

pub fn materials(fence: Fence, perimeter: Perimeter, supplies: Supplies) -> List<Line> {
  spec length = perimeter.length()
  spec corners = perimeter.corners.size
  spec bays = perimeter.sides().sum(side => side.bays(fence.post_spacing))
  spec lap = supplies.overlap

  // Each run of one mesh goes right round on a line of its own, and laps over the band below it.
  claim every i, run in fence.runs() {
    width = run.top - run.bottom + (if i > 0 { lap } else { 0 })
    i < result.size
      and covers([result[i]], supplies, :bands(run.first, run.last), run.mesh, width, length)
  }

  // The hood and the skirt lap onto the mesh, and have enough over to wrap each corner.
  claim if fence.hood.is_fitted {
    hood = fence.hood
    covers(
      result,
      supplies,
      :hood,
      :sheet,
      hood.overhang + hood.rise + lap,
      length + corners * 2 * hood.overhang,
    )
  }

  claim if fence.skirt.is_fitted {
    skirt = fence.skirt
    covers(
      result,
      supplies,
      :skirt,
      skirt.mesh,
      skirt.depth + skirt.width + lap,
      length + corners * 2 * skirt.width,
    )
  }

  // A closed fence has as many posts as bays.
  claim result.has(Line { item: :corner_post, quantity: corners })
  claim any line in result { line.item == :line_post and corners + line.quantity == bays }

  // A hood has a bracket on every post.
  claim if fence.hood.is_fitted { result.has(Line { item: :bracket, quantity: bays }) }

  band_lines(fence.runs(), perimeter, supplies)
    + edge_lines(fence, perimeter, supplies)
    + post_lines(fence, perimeter)
}

// At no height is the fence left without the mesh that was chosen, for any part of its length.
pub proof fn no_level_is_left_bare(
  fence: Fence,
  perimeter: Perimeter,
  supplies: Supplies,
  level: Level,
) {
  require level < fence.height
  claim if materials(fence, perimeter, supplies) returns lines {
    any line in lines {
      would_go_round(line, supplies, fence.chosen_mesh(level), perimeter)
    }
  }

  if materials(fence, perimeter, supplies) returns lines
      and fence.runs().find_where(run => run.bottom <= level < run.top) is some(i) {
    prove would_go_round(lines[i], supplies, fence.chosen_mesh(level), perimeter)
  }
}

spec fn would_go_round(line: Line, supplies: Supplies, mesh: Mesh, perimeter: Perimeter) -> Bool {
  line.item is :rolls(:bands(_, _), layout)
    and layout.strip.mesh == mesh
    and line.quantity * supplies.roll(mesh).meters * 100 >= perimeter.length()
}

// So splitting a band into two of the same mesh changes no quantity and no cost.
pub proof fn seams_cost_nothing(
  fence: Fence,
  other: Fence,
  perimeter: Perimeter,
  supplies: Supplies,
) {
  require fence.is_built_like(other)
  claim if materials(fence, perimeter, supplies) returns lines
      and materials(other, perimeter, supplies) returns others {
    lines.size == others.size and every i, line in lines {
      line.quantity == others[i].quantity
        and line.item.price(supplies) == others[i].item.price(supplies)
    }
  }

  runs_ignore_seams(fence, other)
}

fn roll_line(part: Part, strip: Strip, supplies: Supplies) -> Line {
  layout = supplies.lay_out(strip)
  Line { item: :rolls(part, layout), quantity: layout.rolls() }
}

fn band_lines(runs: [Run], perimeter: Perimeter, supplies: Supplies) -> List<Line> {
  length = perimeter.length()
  List.filled_by(runs.size, i => {
    run = runs[i]
    width = run.top - run.bottom + (if i == 0 { 0 } else { supplies.overlap })
    roll_line(:bands(run.first, run.last), Strip { mesh: run.mesh, width, length }, supplies)
  })
}

fn edge_lines(fence: Fence, perimeter: Perimeter, supplies: Supplies) -> List<Line> {
  (hood, skirt) = (fence.hood, fence.skirt)
  var lines = List<Line>()
  if hood.is_fitted {
    // The curve is never longer than going straight up and then straight out.
    width = hood.rise + hood.overhang + supplies.overlap
    length = outer_length(perimeter, hood.overhang)
    lines.push(roll_line(:hood, Strip { mesh: :sheet, width, length }, supplies))
  }

  if skirt.is_fitted {
    width = skirt.depth + skirt.width + supplies.overlap
    length = outer_length(perimeter, skirt.width)
    lines.push(roll_line(:skirt, Strip { mesh: skirt.mesh, width, length }, supplies))
  }

  lines
}

// A part that sticks out would leave a wedge open at a corner. To close it, each side runs on past
// both of its ends by as much as it sticks out.
fn outer_length(perimeter: Perimeter, sticks_out: Int) -> Int {
  perimeter.length() + perimeter.corners.size * 2 * sticks_out
}

fn post_lines(fence: Fence, perimeter: Perimeter) -> List<Line> {
  corners = perimeter.corners.size
  posts = perimeter.sides().sum(side => side.bays(fence.post_spacing))
  var lines: List<Line> = [
    Line { item: :corner_post, quantity: corners },
    Line { item: :line_post, quantity: posts - corners },
  ]

  if fence.hood.is_fitted { lines.push(Line { item: :bracket, quantity: posts }) }
  lines
}

// A third of each post is in the ground.
pub fn post_length(fence: Fence) -> Int { (fence.height * 3).ceil_div(2).round_up(10) }

pub fn Item.price(self, supplies: Supplies) -> Money {
  match self {
    :rolls(_, layout) => supplies.roll(layout.strip.mesh).price
    :corner_post => supplies.corner_post
    :line_post => supplies.line_post
    :bracket => supplies.bracket
  }
}

pub fn Line.cost(self, supplies: Supplies) -> Money { @item.price(supplies) * @quantity }
