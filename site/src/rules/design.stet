// Everything that the planner has entered. It's what is saved, and what Undo goes back through.
import json { Json }
import ./animals { Animals }
import ./examples { Preset, dune, headland, usual_animals, usual_supplies }
import ./fence { Fence }
import ./ground { Ground }
import ./materials { Line, materials }
import ./perimeter { Perimeter }
import ./section { Section }
import ./supplies { Money, Supplies }

pub data Design is Json {
  fence: Fence,
  ground: Ground,
  animals: Animals,
  perimeter: Perimeter,
  supplies: Supplies,
}

pub const first_design = Design {
  fence: Preset.first_draft.fence(),
  ground: dune,
  animals: usual_animals,
  perimeter: headland,
  supplies: usual_supplies,
}

pub fn Design.section(self) -> Section { Section(@fence, @ground) }
pub fn Design.materials(self) -> List<Line> { materials(@fence, @perimeter, @supplies) }
pub fn Design.cost(self) -> Money { @materials().sum(line => line.cost(@supplies)) }
