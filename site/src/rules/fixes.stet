// Suggests changes that would close a way in. These are only guesses until the search agrees.
import ./animals { Abilities, Species }
import ./design { Design }
import ./dimensions { Dimension, range_of }
import ./fence { Height, Hood, Mesh, Overhang, Skirt }
import ./moves { Way }
import ./search { find_route, has_no_route }
import ./verdict { Attempt, judge }

// Suggested lengths are round numbers.
const step = 5

pub type Fix =
  | raise(Height)
  | hood(Overhang)
  | raise_with_hood(Height, Overhang)
  | finer_mesh(Mesh)
  | skirt(Skirt)
  | posts_inside
  | clear_rock(Size)
  | level_ground

pub fn Fix.applied_to(self, take plan: Design) -> Design {
  match self {
    :raise(height) => plan.fence.height = height
    :hood(overhang) => plan.fence.hood = Hood { ..plan.fence.hood, is_fitted: true, overhang }
    :raise_with_hood(height, overhang) => {
      plan.fence.height = height
      plan.fence.hood = Hood { ..plan.fence.hood, is_fitted: true, overhang }
    }
    :finer_mesh(mesh) => plan.fence.refine_mesh(mesh)
    :skirt(skirt) => plan.fence.skirt = skirt
    :posts_inside => plan.fence.post_side = :inside
    :clear_rock(index) => plan.ground.remove_rock(index)
    :level_ground => plan.ground.survey.fill(0)
  }

  plan
}

spec fn closes(fix: Fix, plan: Design, abilities: Abilities, way: Way) -> Bool {
  has_no_route(fix.applied_to(plan).section(), abilities, way)
}

// The sizes to choose from are the present one and each larger multiple of 5 cm.
spec fn is_size(size: Int, now: Int) -> Bool { size == now or (size > now and size % 5 == 0) }

// Whether this is one of the changes to choose from, against this animal and this way.
spec fn is_choice(fix: Fix, plan: Design, abilities: Abilities, way: Way) -> Bool {
  fence = plan.fence
  match fix {
    :raise(height) => way == :over and is_size(height, fence.height)
    :hood(overhang) => way == :over and is_size(overhang, fence.hood.overhang)
    :raise_with_hood(height, overhang) =>
      way == :over and is_size(height, fence.height) and is_size(overhang, fence.hood.overhang)
    :finer_mesh(mesh) => way == :through and mesh == coarsest_that_stops(abilities)
    :skirt(skirt) => way == :under
      and skirt.is_fitted
      and skirt.mesh == skirt_mesh(fence.skirt, abilities)
      and ((skirt.depth == fence.skirt.depth and is_size(skirt.width, fence.skirt.width))
        or (skirt.width == fence.skirt.width and is_size(skirt.depth, fence.skirt.depth)))
    :posts_inside => way != :under
    :clear_rock(index) => way == :over and index < plan.ground.rocks.size
    :level_ground => way == :over
  }
}

// Whether one fix is a smaller size of another. With height and a hood, the height counts first.
spec fn is_milder(fix: Fix, other: Fix) -> Bool {
  match (fix, other) {
    (:raise(low), :raise(high)) => low < high
    (:hood(narrow), :hood(wide)) => narrow < wide
    (:raise_with_hood(low, narrow), :raise_with_hood(high, wide)) =>
      low < high or (low == high and narrow < wide)
    (:skirt(small), :skirt(large)) =>
      small != large and small.depth <= large.depth and small.width <= large.width
    else => false
  }
}

pub fn fixes(plan: Design, attempt: Attempt) -> List<Fix> {
  spec able = attempt.abilities(plan.animals)
  spec way = attempt.way

  // After any one of these, that animal has no route by that way.
  claim every fix in result {
    is_choice(fix, plan, able, way) and closes(fix, plan, able, way)
  }

  claim every other: Fix {
    if is_choice(other, plan, able, way) and closes(other, plan, able, way) {
      // Something is offered, and none of it is larger than a size that would do.
      not result.is_empty() and not result.any(fix => is_milder(other, fix))
    }
  }

  // A single change that works is offered, if need be in a milder size, and no double one is.
  claim every other: Fix {
    if other is not :raise_with_hood(_, _)
        and is_choice(other, plan, able, way)
        and closes(other, plan, able, way) {
      (any fix in result { fix == other or is_milder(fix, other) })
        and every fix in result { fix is not :raise_with_hood(_, _) }
    }
  }

  abilities = attempt.abilities(plan.animals)
  var found = List<Fix>()
  for series in candidates(plan, abilities, attempt.way) {
    fix = mildest(series, plan, abilities, attempt.way) else continue
    if not found.has(fix) { found.push(fix) }
  }

  if not found.is_empty() or attempt.way != :over { return found }
  [mildest(raised_hoods(plan, abilities), plan, abilities, :over) else return []]
}

// A fix for one animal can help another, as when a wider hood comes within a leap of a rock.
pub fn Fix.opens(self, plan: Design) -> List<Attempt> {
  already = open_ways(plan)
  open_ways(@applied_to(plan)).filter(attempt => not already.has(attempt))
}

fn open_ways(plan: Design) -> List<Attempt> {
  section = plan.section()
  routes = Species.all.flat_map(species => judge(section, plan.animals, species).routes)
  routes.map(route => route.attempt)
}

fn mildest(series: [Fix], plan: Design, abilities: Abilities, way: Way) -> Fix? {
  claim if result is some(fix) { has_no_route(fix.applied_to(plan).section(), abilities, way) }

  first = try series.get(series.partition_point(fix => not stops(fix, plan, abilities, way)))
  if stops(first, plan, abilities, way) { first } else { none }
}

fn stops(fix: Fix, plan: Design, abilities: Abilities, way: Way) -> Bool {
  find_route(fix.applied_to(plan).section(), abilities, way) is none
}

// Each series is one idea, from its mildest form to its strongest.
fn candidates(plan: Design, abilities: Abilities, way: Way) -> List<List<Fix>> {
  match way {
    :over => over_candidates(plan)
    :through => [[:finer_mesh(coarsest_that_stops(abilities))], [:posts_inside]]
    :under => under_candidates(plan, abilities)
  }
}

fn over_candidates(plan: Design) -> List<List<Fix>> {
  (heights, overhangs) = (lengths_from(plan, :height), lengths_from(plan, :overhang))
  var series: List<List<Fix>> = [
    heights.map(height => Fix.raise(height)),
    overhangs.map(overhang => Fix.hood(overhang)),
    [:posts_inside],
    [:level_ground],
  ]

  for index in 0..plan.ground.rocks.size { series.push([:clear_rock(index)]) }
  series
}

// An animal that both climbs and jumps the fence isn't stopped by height or a hood alone.
fn raised_hoods(plan: Design, abilities: Abilities) -> List<Fix> {
  overhang =
    lengths_from(plan, :overhang).first_where(length => length > abilities.reach) else return []
  lengths_from(plan, :height).map(height => Fix.raise_with_hood(height, overhang))
}

fn under_candidates(plan: Design, abilities: Abilities) -> List<List<Fix>> {
  skirt = Skirt {
    ..plan.fence.skirt,
    is_fitted: true,
    mesh: skirt_mesh(plan.fence.skirt, abilities),
  }

  wider = lengths_from(plan, :skirt_width).map(width => Fix.skirt(Skirt { ..skirt, width }))
  deeper = lengths_from(plan, :skirt_depth).map(depth => Fix.skirt(Skirt { ..skirt, depth }))
  [wider, deeper]
}

fn skirt_mesh(skirt: Skirt, abilities: Abilities) -> Mesh {
  if abilities.allows(:squeeze(skirt.mesh.opening)) {
    coarsest_that_stops(abilities)
  } else {
    skirt.mesh
  }
}

fn coarsest_that_stops(abilities: Abilities) -> Mesh {
  Mesh.all.last_where(mesh => mesh.opening < abilities.squeeze) else :sheet
}

// Returns the length that a dimension has now, and then each larger round number that it may have.
fn lengths_from(plan: Design, dimension: Dimension) -> List<Int> {
  now = dimension.read_from(plan)
  var lengths: List<Int> = [now]
  for length in (now + 1).round_up(step)..=range_of(dimension).1 by step { lengths.push(length) }
  lengths
}
