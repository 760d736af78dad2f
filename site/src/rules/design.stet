// Everything that the planner has entered. It's what is saved, and what Undo goes back through.
import json { Json }
import ./animals { Age, Animal, Animals, Species }
import ./examples { Preset, dune, headland, usual_animals, usual_supplies }
import ./fence { Fence }
import ./ground { Ground }
import ./materials { Line, materials }
import ./moves { Way, is_route }
import ./perimeter { Perimeter }
import ./search { has_no_route }
import ./section { Section }
import ./spots { Spots, only_spot }
import ./supplies { Money, Supplies }
import ./verdict { Attempt, Verdict, is_kept_out, judge }

pub data Design {
  fence: Fence,
  spots: Spots,
  animals: Animals,
  perimeter: Perimeter,
  supplies: Supplies,
}

pub Design is Json {
  is_saved = true
  version = 2

  fn upgrade(take old: DesignV1) -> Design {
    Design {
      fence: old.fence,
      spots: only_spot(old.ground, old.perimeter),
      animals: old.animals,
      perimeter: old.perimeter,
      supplies: old.supplies,
    }
  }
}

// A design from before there were spots, which files and browsers may still have.
data DesignV1 {
  fence: Fence,
  ground: Ground,
  animals: Animals,
  perimeter: Perimeter,
  supplies: Supplies,
}

pub DesignV1 is Json

pub const first_design = Design {
  fence: Preset.first_draft.fence(),
  spots: only_spot(dune, headland),
  animals: usual_animals,
  perimeter: headland,
  supplies: usual_supplies,
}

pub fn Design.section(self, spot: Size) -> Section {
  require spot < @spots.size

  Section(@fence, @spots[spot].ground)
}

pub fn Design.materials(self) -> List<Line> {
  claim terminates
  claim never panics

  materials(@fence, @perimeter, @supplies)
}

pub fn Design.cost(self) -> Money { @materials().sum(line => line.cost(@supplies)) }

pub proof fn spots_cost_nothing(design: Design, spots: Spots) {
  claim Design { ..design, spots }.materials() == design.materials()
}

// The verdicts are the same whatever the perimeter is, and so whatever is taped.
pub proof fn tapes_change_no_verdict(design: Design, perimeter: Perimeter, spot: Size) {
  require spot < design.spots.size
  claim Design { ..design, perimeter }.verdicts(spot) == design.verdicts(spot)
}

pub spec fn Design.is_closed(self, spot: Size, attempt: Attempt) -> Bool {
  has_no_route(@section(spot), attempt.abilities(@animals), attempt.way)
}

pub spec fn Design.lets_in(self, attempt: Attempt) -> Bool {
  any spot in 0..@spots.size { not @is_closed(spot, attempt) }
}

pub fn Design.verdicts(self, spot: Size) -> List<Verdict> {
  require spot < @spots.size
  claim terminates
  claim never panics
  claim result.size == 3
  claim @bears_out(spot, result[0], :rat, @animals.rat)
  claim @bears_out(spot, result[1], :cat, @animals.cat)
  claim @bears_out(spot, result[2], :rabbit, @animals.rabbit)

  section = @section(spot)
  Species.all.map(species => judge(section, @animals, species))
}

// A species is excluded at a spot just when neither adults nor young have a route past the fence
// and the ground that were entered. Each way that's open is listed with a real route.
spec fn Design.bears_out(
  self,
  spot: Size,
  verdict: Verdict,
  species: Species,
  animal: Animal,
) -> Bool {
  section = Section(@fence, @spots[spot].ground)
  verdict.species == species
    and verdict.is_excluded() == is_kept_out(section, animal)
    and (every route in verdict.routes {
      route.attempt.species == species
        and is_route(section, animal.at(route.attempt.age), route.moves, route.attempt.way)
    })
    and every age: Age {
      every way: Way {
        has_no_route(section, animal.at(age), way)
          or any route in verdict.routes { route.attempt == Attempt { species, age, way } }
      }
    }
}
