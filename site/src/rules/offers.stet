// Searches the choices for the changes that close a way in, each in its mildest size.
import ./choices { candidates, is_choice, is_milder, is_series, raised_hoods }
import ./design { Design }
import ./fixes { Fix, closes_at }
import ./moves { Move }
import ./perimeter { Perimeter }
import ./report { Report }
import ./search { find_route, is_still_open }
import ./verdict { Attempt }

spec fn closes_everywhere(fix: Fix, design: Design, shown: Size, attempt: Attempt) -> Bool {
  every spot in 0..design.spots.size { closes_at(fix, design, shown, attempt, spot) }
}

// A change to the ground has to close the way at the shown spot, and any other at every spot.
spec fn closes(fix: Fix, design: Design, shown: Size, attempt: Attempt) -> Bool {
  if fix is :clear_rock(_) | :level_ground {
    closes_at(fix, design, shown, attempt, shown)
  } else {
    closes_everywhere(fix, design, shown, attempt)
  }
}

spec fn works(fix: Fix, design: Design, shown: Size, attempt: Attempt) -> Bool {
  is_choice(fix, design.section(shown), attempt.abilities(design.animals), attempt.way)
    and closes(fix, design, shown, attempt)
}

spec fn is_mildest(fix: Fix, design: Design, shown: Size, attempt: Attempt) -> Bool {
  works(fix, design, shown, attempt) and every other: Fix {
    if is_milder(other, fix) { not works(other, design, shown, attempt) }
  }
}

spec fn one_change_does_it(design: Design, shown: Size, attempt: Attempt) -> Bool {
  any fix: Fix {
    fix is not :raise_with_hood(_, _)
      and works(fix, design, shown, attempt)
      and closes_everywhere(fix, design, shown, attempt)
  }
}

// The same changes are suggested whatever the perimeter is, and so whatever is taped. Each leaves
// the same spots open.
pub proof fn tapes_change_no_suggestion(
  design: Design,
  perimeter: Perimeter,
  shown: Size,
  attempt: Attempt,
) {
  require shown < design.spots.size

  spec taped = Design { ..design, perimeter }
  claim every fix: Fix {
    every spot in 0..design.spots.size {
      closes_at(fix, taped, shown, attempt, spot) == closes_at(fix, design, shown, attempt, spot)
    }
  }

  claim every fix: Fix {
    works(fix, taped, shown, attempt) == works(fix, design, shown, attempt)
  }

  claim every fix: Fix {
    is_mildest(fix, taped, shown, attempt) == is_mildest(fix, design, shown, attempt)
  }

  claim one_change_does_it(taped, shown, attempt) == one_change_does_it(design, shown, attempt)
  claim every fix: Fix {
    fixes(Report(taped), shown, attempt).has(fix) == fixes(Report(design), shown, attempt).has(fix)
  }

  offered_just_when(Report(taped), shown, attempt)
  offered_just_when(Report(design), shown, attempt)
}

proof fn offered_just_when(report: Report, shown: Size, attempt: Attempt) {
  require shown < report.design.spots.size
  claim every fix: Fix {
    fixes(report, shown, attempt).has(fix)
      == (is_mildest(fix, report.design, shown, attempt)
        and not (fix is :raise_with_hood(_, _)
          and one_change_does_it(report.design, shown, attempt)))
  }
}

// A suggestion, with the spots that it names as still open.
pub data Offer { key fix: Fix, still_open: List<Size> }

pub fn offers(report: Report, shown: Size, attempt: Attempt) -> List<Offer> {
  require shown < report.design.spots.size
  claim terminates
  claim never panics
  claim result.map(offer => offer.fix) == fixes(report, shown, attempt)

  // It closes its way at the shown spot, and at just those others that it doesn't name.
  claim every offer in result {
    not offer.still_open.has(shown) and every spot in 0..report.design.spots.size {
      closes_at(offer.fix, report.design, shown, attempt, spot) != offer.still_open.has(spot)
    }
  }

  fixes(report, shown, attempt)
    .map(fix => Offer { fix, still_open: still_open(fix, report, shown, attempt) })
}

fn fixes(report: Report, shown: Size, attempt: Attempt) -> List<Fix> {
  require shown < report.design.spots.size
  spec design = report.design
  claim terminates
  claim never panics

  // Each closes that way for that animal wherever it has to, and no milder size would.
  claim every fix in result { is_mildest(fix, design, shown, attempt) }

  // A change that works is offered, if need be in a milder size. But height and hood together are
  // offered only when no single change closes the way at every spot.
  claim every other: Fix {
    if other is :raise_with_hood(_, _) and one_change_does_it(design, shown, attempt) {
      not result.has(other)
    } else if works(other, design, shown, attempt) {
      any fix in result { fix == other or is_milder(fix, other) }
    }
  }

  found = single_fixes(report, shown, attempt)
  if attempt.way != :over or found.any(fix => still_open(fix, report, shown, attempt).is_empty()) {
    return found
  }

  prove every fix in found { not closes_everywhere(fix, design, shown, attempt) }
  prove every fix in found { fix is :clear_rock(_) | :level_ground }
  prove not one_change_does_it(design, shown, attempt)
  both = mildest(raised_hoods(report.sections[shown]), report, shown, attempt) else return found
  [both] + found
}

fn single_fixes(report: Report, shown: Size, attempt: Attempt) -> List<Fix> {
  require shown < report.design.spots.size
  spec design = report.design
  claim every fix in result {
    is_mildest(fix, design, shown, attempt) and fix is not :raise_with_hood(_, _)
  }

  claim every other: Fix {
    if other is not :raise_with_hood(_, _) and works(other, design, shown, attempt) {
      any fix in result { fix == other or is_milder(fix, other) }
    }
  }

  ideas = candidates(report.sections[shown], attempt.abilities(report.design.animals), attempt.way)
  var found = List<Fix>()
  for done, series in ideas {
    invariant every fix in found {
      is_mildest(fix, design, shown, attempt) and fix is not :raise_with_hood(_, _)
    }

    invariant every i in 0..done {
      every other in ideas[i] {
        if closes(other, design, shown, attempt) {
          any fix in found { fix == other or is_milder(fix, other) }
        }
      }
    }

    fix = mildest(series, report, shown, attempt) else continue
    if not found.has(fix) { found.push(fix) }
  }

  found
}

// Returns the spots where the way would still be open.
fn still_open(fix: Fix, report: Report, shown: Size, attempt: Attempt) -> List<Size> {
  require shown < report.design.spots.size
  proved require closes(fix, report.design, shown, attempt)
  claim every spot: Size {
    result.has(spot)
      == (spot < report.design.spots.size
        and not closes_at(fix, report.design, shown, attempt, spot))
  }

  claim result.is_empty() == closes_everywhere(fix, report.design, shown, attempt)

  spots = report.open_at(attempt).filter(spot => not fix.alters(spot, shown))
  prove if spots.first() is some(spot) { spots.has(spot) }
  spots
}

// Tries each in turn, since a larger size can fail where a smaller one works.
fn mildest(series: [Fix], report: Report, shown: Size, attempt: Attempt) -> Fix? {
  require shown < report.design.spots.size
  spec design = report.design
  proved require is_series(
    series,
    design.section(shown),
    attempt.abilities(design.animals),
    attempt.way,
  )
  claim if result is some(fix) { series.has(fix) and is_mildest(fix, design, shown, attempt) }
  claim every other in series {
    if closes(other, design, shown, attempt) {
      result is some(fix) and (fix == other or is_milder(fix, other))
    }
  }

  var hunch = Hunch { spot: shown, routes: [] }
  for done, fix in series {
    invariant every j in 0..done { not closes(series[j], design, shown, attempt) }

    if not hunch.finds_a_way_past(fix, report, shown, attempt) { return fix }
  }

  none
}

// What got past one size usually gets past the next, and at the same spot. Trying that first saves
// most of the searches.
data Hunch { spot: Size, routes: List<List<Move>> }

fn Hunch.finds_a_way_past(
  edit self,
  fix: Fix,
  report: Report,
  shown: Size,
  attempt: Attempt,
) -> Bool {
  require shown < report.design.spots.size
  claim result != closes(fix, report.design, shown, attempt)

  fixed = fix.applied_to(report.design, shown)
  abilities = attempt.abilities(fixed.animals)
  spots = fix.spots_altered(report.design, shown).sorted_by(spot => spot != @spot)
  for done, spot in spots {
    invariant every i in 0..done { fixed.is_closed(spots[i], attempt) }

    section = report.section_in(fixed, spot)
    if not @routes.any(moves => is_still_open(section, abilities, moves, attempt.way)) {
      @routes.insert(0, find_route(section, abilities, attempt.way) else continue)
    }

    @spot = spot
    return true
  }

  false
}
