// Whether a fence keeps a species out, at one spot.
import ./animals { Abilities, Age, Animal, Animals, Species }
import ./moves { Move, Way, is_route }
import ./search { find_route, has_no_route }
import ./section { Section }

// One animal trying one way in.
pub data Attempt { species: Species, age: Age, way: Way }

pub data Route { key attempt: Attempt, moves: List<Move> }
pub data Verdict { key species: Species, routes: List<Route> }

pub fn Verdict.is_excluded(self) -> Bool { @routes.is_empty() }

pub fn Attempt.abilities(self, animals: Animals) -> Abilities { animals.get(@species).at(@age) }

// Neither its adults nor its young have any route at all.
pub spec fn is_kept_out(section: Section, animal: Animal) -> Bool {
  every way: Way {
    has_no_route(section, animal.adult, way) and has_no_route(section, animal.young, way)
  }
}

// Tries each way in, for the adults and for the young.
pub fn judge(section: Section, animals: Animals, species: Species) -> Verdict {
  spec animal = animals.get(species)
  claim result.species == species
  claim result.is_excluded() == is_kept_out(section, animal)

  // A way in is left out only if it has no route for that age.
  claim every age: Age {
    every way: Way {
      has_no_route(section, animal.at(age), way)
        or any route in result.routes { route.attempt == Attempt { species, age, way } }
    }
  }

  // Each route runs unbroken from open ground to the inside, within that animal's own limits.
  claim every route in result.routes {
    route.attempt.species == species
      and is_route(section, animal.at(route.attempt.age), route.moves, route.attempt.way)
  }

  var routes = List<Route>()
  for way in Way.all {
    for age in Age.all {
      attempt = Attempt { species, age, way }
      if find_route(section, attempt.abilities(animals), way) is some(moves) {
        routes.push(Route { attempt, moves })
      }
    }
  }

  prove if routes.first() is some(route) {
    not has_no_route(section, animal.at(route.attempt.age), route.attempt.way)
  }

  Verdict { species, routes }
}

// Returns a route for each species that gets in, which is the wanted one if that's open.
pub fn routes_to_draw(verdicts: [Verdict], wanted: Attempt?) -> List<Route> {
  claim result.size == verdicts.count(verdict => not verdict.is_excluded())
  claim every verdict in verdicts {
    verdict.is_excluded() or any route in result { verdict.routes.has(route) }
  }

  claim every route in result {
    any verdict in verdicts { verdict.routes.has(route) }
  }

  verdicts.filter_map(verdict => pick(verdict.routes, wanted))
}

pub fn pick(routes: [Route], wanted: Attempt?) -> Route? {
  claim if result is some(route) { routes.has(route) } else { routes.is_empty() }
  claim if routes.any(route => route.attempt == wanted) { result?.attempt == wanted }

  routes.first_where(route => route.attempt == wanted) else routes.first()
}
