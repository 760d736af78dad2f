// Whether a fence keeps a species out.
import ./animals { Abilities, Age, Animals, Species }
import ./moves { Move, Way, is_route }
import ./search { find_route, has_no_route }
import ./section { Section }

// One animal trying one way in.
pub data Attempt { species: Species, age: Age, way: Way }

pub data Route { key attempt: Attempt, moves: List<Move> }
pub data Verdict { key species: Species, routes: List<Route> }

pub fn Verdict.is_excluded(self) -> Bool { @routes.is_empty() }

pub fn Attempt.abilities(self, animals: Animals) -> Abilities { animals.get(@species).at(@age) }

// Tries each way in, for the adults and for the young.
pub fn judge(section: Section, animals: Animals, species: Species) -> Verdict {
  spec animal = animals.get(species)

  // It's excluded only if neither its adults nor its young have any route at all.
  claim if result.is_excluded() {
    every way: Way {
      has_no_route(section, animal.adult, way) and has_no_route(section, animal.young, way)
    }
  }

  // A way in is left out only if it has no route for that age.
  claim every age: Age {
    every way: Way {
      has_no_route(section, animal.at(age), way)
        or any route in result.routes { route.attempt == Attempt { species, age, way } }
    }
  }

  // Each route runs unbroken from open ground to the inside, within that animal's own limits.
  claim every route in result.routes {
    route.attempt.species == species
      and is_route(section, animal.at(route.attempt.age), route.moves, route.attempt.way)
  }

  var routes = List<Route>()
  for way in Way.all {
    for age in Age.all {
      attempt = Attempt { species, age, way }
      if find_route(section, attempt.abilities(animals), way) is some(moves) {
        routes.push(Route { attempt, moves })
      }
    }
  }

  Verdict { species, routes }
}
