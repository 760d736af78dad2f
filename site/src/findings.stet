// Who gets past the design, and which of their routes the planner is looking at.
import ./rules/animals { Species }
import ./rules/verdict { Attempt, Route, Verdict, judge }
import ./workbench

var chosen: Attempt? = none

pub live verdicts = Species.all.map(species => judge(workbench.section, workbench.animals, species))

// Each species that gets in has one route drawn.
pub live drawn = @verdicts.filter_map(verdict => pick(verdict.routes, @chosen))

// Once the chosen route is closed, this moves on to the next one that's open.
pub live featured: Route? = pick(@drawn, @chosen)

fn pick(routes: [Route], wanted: Attempt?) -> Route? {
  routes.first_where(route => route.attempt == wanted) else routes.first()
}

pub fn choose(attempt: Attempt) { @chosen = attempt }
