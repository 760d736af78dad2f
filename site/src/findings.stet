// Who gets past the design, and which of their routes the planner is looking at.
import ./rules/report { Report }
import ./rules/verdict { Attempt, Route, pick }
import ./workbench

const run_ms = 4000.0

var chosen: Attempt? = none

// The animal that's running its route, and how far it has got, from 0 to 1.
var runner: (Attempt, F64)? = none

pub live report = Report(workbench.design)
pub live standings = @report.standings()
pub live drawn = @report.drawn_at(workbench.shown, @chosen)

// Once the chosen route is closed, this moves on to the next one that's open at the shown spot.
pub live featured: Route? = pick(@drawn, @chosen)

pub fn choose(attempt: Attempt) {
  @chosen = attempt
  workbench.show(@report.spot_to_show(attempt, workbench.shown))
  if not Window.matches_media("(prefers-reduced-motion: reduce)") { play(attempt) }
}

pub action play(attempt: Attempt) {
  restart if running

  started = await Window.next_frame()
  loop {
    now = await Window.next_frame()
    if now - started >= run_ms { break }
    @runner = (attempt, (now - started) / run_ms)
  }

  @runner = none
}

pub fn progress_of(attempt: Attempt) -> F64 {
  if @runner is some((running, progress)) and running == attempt { progress } else { 0.0 }
}
