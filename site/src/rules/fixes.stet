// Suggests changes that would close a way in. These are only guesses until the search agrees.
import ./animals { Abilities, Species }
import ./design { Design }
import ./dimensions { Dimension, range_of }
import ./fence { Height, Hood, Mesh, Overhang, Skirt }
import ./moves { Way }
import ./search { find_route, has_no_route }
import ./verdict { Attempt, judge }

// Suggested lengths are round numbers.
const step = 5

pub type Fix =
  | raise(Height)
  | hood(Overhang)
  | raise_with_hood(Height, Overhang)
  | finer_mesh(Mesh)
  | skirt(Skirt)
  | posts_inside
  | clear_rock(Size)
  | level_ground

pub fn Fix.applied_to(self, take plan: Design) -> Design {
  match self {
    :raise(height) => plan.fence.height = height
    :hood(overhang) => plan.fence.hood = Hood { ..plan.fence.hood, is_fitted: true, overhang }
    :raise_with_hood(height, overhang) => {
      plan.fence.height = height
      plan.fence.hood = Hood { ..plan.fence.hood, is_fitted: true, overhang }
    }
    :finer_mesh(mesh) => plan.fence.refine_mesh(mesh)
    :skirt(skirt) => plan.fence.skirt = skirt
    :posts_inside => plan.fence.post_side = :inside
    :clear_rock(index) => plan.ground.remove_rock(index)
    :level_ground => plan.ground.survey.fill(0)
  }

  plan
}

pub fn fixes(plan: Design, attempt: Attempt) -> List<Fix> {
  // After any one of these, that animal has no route by that way.
  claim every fix in result {
    has_no_route(fix.applied_to(plan).section(), attempt.abilities(plan.animals), attempt.way)
  }

  abilities = attempt.abilities(plan.animals)
  var found = List<Fix>()
  for series in candidates(plan, abilities, attempt.way) {
    fix = mildest(series, plan, abilities, attempt.way) else continue
    if not found.has(fix) { found.push(fix) }
  }

  if not found.is_empty() or attempt.way != :over { return found }
  [mildest(raised_hoods(plan, abilities), plan, abilities, :over) else return []]
}

// A fix for one animal can help another, as when a wider hood comes within a leap of a rock.
pub fn Fix.opens(self, plan: Design) -> List<Attempt> {
  already = open_ways(plan)
  open_ways(@applied_to(plan)).filter(attempt => not already.has(attempt))
}

fn open_ways(plan: Design) -> List<Attempt> {
  section = plan.section()
  routes = Species.all.flat_map(species => judge(section, plan.animals, species).routes)
  routes.map(route => route.attempt)
}

fn mildest(series: [Fix], plan: Design, abilities: Abilities, way: Way) -> Fix? {
  claim if result is some(fix) { has_no_route(fix.applied_to(plan).section(), abilities, way) }

  first = try series.get(series.partition_point(fix => not closes(fix, plan, abilities, way)))
  if closes(first, plan, abilities, way) { first } else { none }
}

fn closes(fix: Fix, plan: Design, abilities: Abilities, way: Way) -> Bool {
  find_route(fix.applied_to(plan).section(), abilities, way) is none
}

// Each series is one idea, from its mildest form to its strongest.
fn candidates(plan: Design, abilities: Abilities, way: Way) -> List<List<Fix>> {
  match way {
    :over => over_candidates(plan)
    :through => [[:finer_mesh(coarsest_that_stops(abilities))], [:posts_inside]]
    :under => under_candidates(plan, abilities)
  }
}

fn over_candidates(plan: Design) -> List<List<Fix>> {
  (heights, overhangs) = (lengths_from(plan, :height), lengths_from(plan, :overhang))
  var series: List<List<Fix>> = [
    heights.map(height => Fix.raise(height)),
    overhangs.map(overhang => Fix.hood(overhang)),
    [:posts_inside],
    [:level_ground],
  ]

  for index in 0..plan.ground.rocks.size { series.push([:clear_rock(index)]) }
  series
}

// An animal that both climbs and jumps the fence isn't stopped by height or a hood alone.
fn raised_hoods(plan: Design, abilities: Abilities) -> List<Fix> {
  overhang =
    lengths_from(plan, :overhang).first_where(length => length > abilities.reach) else return []
  lengths_from(plan, :height).map(height => Fix.raise_with_hood(height, overhang))
}

fn under_candidates(plan: Design, abilities: Abilities) -> List<List<Fix>> {
  var skirt = Skirt { ..plan.fence.skirt, is_fitted: true }
  if abilities.allows(:squeeze(skirt.mesh.opening)) { skirt.mesh = coarsest_that_stops(abilities) }
  wider = lengths_from(plan, :skirt_width).map(width => Fix.skirt(Skirt { ..skirt, width }))
  deeper = lengths_from(plan, :skirt_depth).map(depth => Fix.skirt(Skirt { ..skirt, depth }))
  [wider, deeper]
}

fn coarsest_that_stops(abilities: Abilities) -> Mesh {
  Mesh.all.last_where(mesh => mesh.opening < abilities.squeeze) else :sheet
}

// Returns the length that a dimension has now, and then each larger round number that it may have.
fn lengths_from(plan: Design, dimension: Dimension) -> List<Int> {
  now = dimension.read_from(plan)
  var lengths: List<Int> = [now]
  for length in (now + 1).round_up(step)..=range_of(dimension).1 by step { lengths.push(length) }
  lengths
}
