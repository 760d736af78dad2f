// Suggests changes that would close a way in. These are only guesses until the search agrees.
import ./animals { Abilities }
import ./choices { candidates, is_choice, is_milder, is_series, raised_hoods }
import ./design { Design }
import ./fence { Fence, Height, Hood, Mesh, Overhang, Skirt }
import ./ground { Ground }
import ./moves { Move, Way }
import ./search { find_route, has_no_route, is_still_open }
import ./section { Section }
import ./spots { Spot }
import ./verdict { Attempt }

pub type Fix =
  | raise(Height)
  | hood(Overhang)
  | raise_with_hood(Height, Overhang)
  | finer_mesh(Mesh)
  | skirt(Skirt)
  | posts_inside
  | clear_rock(Size)
  | level_ground

pub fn Fix.applied_to(self, take plan: Design, shown: Size) -> Design {
  require shown < plan.spots.size

  // No way is closed by weakening an animal, and the fence line and the prices are left alone.
  claim result == Design { ..old plan, fence: result.fence, spots: result.spots }
  claim @makes_fence(old plan.fence, result.fence)

  // Of all the spots, only the shown one's ground may change.
  claim result.spots.size == old plan.spots.size
  claim every spot, before in old plan.spots {
    after = result.spots[spot]
    after == Spot { ..before, ground: after.ground }
      and if spot == shown { @makes_ground(before.ground, after.ground) } else { after == before }
  }

  match self {
    :raise(height) => plan.fence.height = height
    :hood(overhang) => plan.fence.hood = Hood { ..plan.fence.hood, is_fitted: true, overhang }
    :raise_with_hood(height, overhang) => {
      plan.fence.height = height
      plan.fence.hood = Hood { ..plan.fence.hood, is_fitted: true, overhang }
    }
    :finer_mesh(mesh) => plan.fence.refine_mesh(mesh)
    :skirt(skirt) => plan.fence.skirt = skirt
    :posts_inside => plan.fence.post_side = :inside
    :clear_rock(index) => plan.spots[shown].ground.remove_rock(index)
    :level_ground => plan.spots[shown].ground.survey.fill(0)
  }

  plan
}

// A change alters just what it names.
spec fn Fix.makes_fence(self, before: Fence, after: Fence) -> Bool {
  rise = before.hood.rise
  match self {
    :raise(height) => after == Fence { ..before, height }
    :hood(overhang) => after == Fence { ..before, hood: Hood { is_fitted: true, overhang, rise } }
    :raise_with_hood(height, overhang) => after
      == Fence { ..before, height, hood: Hood { is_fitted: true, overhang, rise } }
    :finer_mesh(mesh) => after.is_refined_from(before, mesh)
    :skirt(skirt) => after == Fence { ..before, skirt }
    :posts_inside => after == Fence { ..before, post_side: :inside }
    :clear_rock(_) | :level_ground => after == before
  }
}

spec fn Fix.makes_ground(self, before: Ground, after: Ground) -> Bool {
  match self {
    :clear_rock(index) if index < before.rocks.size =>
      after.survey == before.survey and after.rocks == before.rocks.without(index)
    :level_ground => after.rocks == before.rocks and after.survey.all(elevation => elevation == 0)
    else => after == before
  }
}

spec fn closes(fix: Fix, plan: Design, shown: Size, abilities: Abilities, way: Way) -> Bool {
  has_no_route(fix.applied_to(plan, shown).section(shown), abilities, way)
}

spec fn works(fix: Fix, plan: Design, shown: Size, abilities: Abilities, way: Way) -> Bool {
  is_choice(fix, plan.section(shown), abilities, way) and closes(fix, plan, shown, abilities, way)
}

spec fn is_mildest(fix: Fix, plan: Design, shown: Size, abilities: Abilities, way: Way) -> Bool {
  works(fix, plan, shown, abilities, way) and every other: Fix {
    if is_milder(other, fix) { not works(other, plan, shown, abilities, way) }
  }
}

pub fn fixes(plan: Design, shown: Size, attempt: Attempt) -> List<Fix> {
  require shown < plan.spots.size
  spec able = attempt.abilities(plan.animals)
  spec way = attempt.way
  claim terminates
  claim never panics

  // After any one of these, that animal has no route by that way, and no milder size would do.
  claim every fix in result { is_mildest(fix, plan, shown, able, way) }

  // Nothing is offered only if nothing works.
  claim every other: Fix {
    if works(other, plan, shown, able, way) { not result.is_empty() }
  }

  // A single change that works is offered, if need be in a milder size, and then no double one is.
  claim every other: Fix {
    if other is not :raise_with_hood(_, _) and works(other, plan, shown, able, way) {
      (any fix in result { fix == other or is_milder(fix, other) })
        and every fix in result { fix is not :raise_with_hood(_, _) }
    }
  }

  abilities = attempt.abilities(plan.animals)
  ideas = candidates(plan.section(shown), abilities, attempt.way)
  var found = List<Fix>()
  for done, series in ideas {
    invariant every fix in found {
      is_mildest(fix, plan, shown, able, way) and fix is not :raise_with_hood(_, _)
    }

    invariant every i in 0..done {
      every other in ideas[i] {
        if closes(other, plan, shown, able, way) {
          any fix in found { fix == other or is_milder(fix, other) }
        }
      }
    }

    fix = mildest(series, plan, shown, abilities, attempt.way) else continue
    if not found.has(fix) { found.push(fix) }
  }

  if not found.is_empty() or attempt.way != :over { return found }
  [mildest(raised_hoods(plan.section(shown)), plan, shown, abilities, :over) else return []]
}

// A fix for one animal can help another, as when a wider hood comes within a leap of a rock.
pub fn Fix.opens(self, plan: Design, shown: Size) -> List<Attempt> {
  claim every attempt: Attempt {
    result.has(attempt)
      == (is_closed(plan, shown, attempt)
        and not is_closed(@applied_to(plan, shown), shown, attempt))
  }

  already = open_ways(plan, shown)
  open_ways(@applied_to(plan, shown), shown).filter(attempt => not already.has(attempt))
}

spec fn is_closed(plan: Design, shown: Size, attempt: Attempt) -> Bool {
  has_no_route(plan.section(shown), attempt.abilities(plan.animals), attempt.way)
}

fn open_ways(plan: Design, shown: Size) -> List<Attempt> {
  claim every attempt: Attempt { result.has(attempt) != is_closed(plan, shown, attempt) }

  verdicts = plan.verdicts(shown)
  routes = verdicts.flat_map(verdict => verdict.routes)
  prove every verdict in verdicts {
    every route in verdict.routes { not is_closed(plan, shown, route.attempt) }
  }

  prove every route in routes { not is_closed(plan, shown, route.attempt) }
  prove every attempt: Attempt {
    is_closed(plan, shown, attempt)
      or any route in verdicts[Int(attempt.species)].routes { route.attempt == attempt }
  }

  prove every verdict in verdicts {
    every route in verdict.routes { routes.has(route) }
  }

  prove every attempt: Attempt {
    is_closed(plan, shown, attempt) or any route in routes { route.attempt == attempt }
  }

  routes.map(route => route.attempt)
}

// Tries each in turn, since a larger size can fail where a smaller one works.
fn mildest(series: [Fix], plan: Design, shown: Size, abilities: Abilities, way: Way) -> Fix? {
  proved require is_series(series, plan.section(shown), abilities, way)
  claim if result is some(fix) {
    series.has(fix) and is_mildest(fix, plan, shown, abilities, way)
  }

  claim every other in series {
    if closes(other, plan, shown, abilities, way) {
      result is some(fix) and (fix == other or is_milder(fix, other))
    }
  }

  present = plan.section(shown)

  // A route that got past one size usually gets past the next, and checking it saves a search.
  var routes = List<List<Move>>()
  for done, fix in series {
    invariant every j in 0..done { not closes(series[j], plan, shown, abilities, way) }

    section = section_after(fix, plan, shown, present)
    if routes.any(moves => is_still_open(section, abilities, moves, way)) { continue }
    route = find_route(section, abilities, way) else return fix
    routes.insert(0, route)
  }

  none
}

fn section_after(fix: Fix, plan: Design, shown: Size, present: Section) -> Section {
  claim result == fix.applied_to(plan, shown).section(shown)

  fixed = fix.applied_to(plan, shown)
  present.changed_to(fixed.fence, fixed.spots[shown].ground)
}
