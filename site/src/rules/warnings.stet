// Finds the ways that a suggested change would open.
import ./fixes { Fix, closes_at }
import ./report { Report, attempts }
import ./verdict { Attempt }

// A way that's closed at these spots, and would be open.
pub data Warning { key attempt: Attempt, spots: List<Size> }

// A fix for one animal can help another, as when a wider hood comes within a leap of a rock.
pub fn warnings(fix: Fix, report: Report, shown: Size) -> List<Warning> {
  require shown < report.design.spots.size
  claim every warning in result { not warning.spots.is_empty() }
  claim every attempt: Attempt {
    every spot: Size {
      (any warning in result { warning.attempt == attempt and warning.spots.has(spot) })
        == (spot < report.design.spots.size
          and report.design.is_closed(spot, attempt)
          and not closes_at(fix, report.design, shown, attempt, spot))
    }
  }

  fixed = fix.applied_to(report.design, shown)
  altered = fix.spots_altered(report.design, shown)
  attempts()
    .map(attempt => Warning {
      attempt,
      spots: altered.filter(spot => report.would_open(fixed, spot, attempt)),
    })
    .filter(warning => not warning.spots.is_empty())
}
