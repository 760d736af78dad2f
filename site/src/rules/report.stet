// What gets in at each spot of a design, and what that comes to for the whole fence.
import ./animals { Age, Animal, Species }
import ./design { Design }
import ./indexes { indexes }
import ./moves { Way, is_route }
import ./search { find_route }
import ./section { Section }
import ./verdict { Attempt, Route, Verdict, is_kept_out, routes_to_draw }

// Each spot has a section, and a verdict on each species.
pub type Report {
  pub readonly design: Design,
  pub readonly sections: List<Section>,
  pub readonly verdicts: List<List<Verdict>>,
}
  // No spot is left out, and nothing is from another spot or another design.
  claim @sections.size == @design.spots.size and @verdicts.size == @design.spots.size
  claim every spot in 0..@sections.size { @sections[spot] == @design.section(spot) }
  claim every spot in 0..@verdicts.size { @verdicts[spot] == @design.verdicts(spot) }
  claim every found in @verdicts { found.size == Species.all.size }

// The ways by which a species gets in, at one spot or more.
pub data Standing { key species: Species, ways_in: List<Attempt> }

pub table Badge | label: Str | tone: Literal {
  excluded      | "Excluded" | "success"
  gets_in       | "Get in"   | "danger"
}

pub fn Standing.badge(self) -> Badge {
  claim (result.label == "Excluded") == @ways_in.is_empty()
  claim (result.tone == "success") == @ways_in.is_empty()

  if @ways_in.is_empty() { :excluded } else { :gets_in }
}

pub fn Report.new(design: Design) -> Report {
  claim terminates
  claim never panics
  claim result.design == design

  Report {
    design,
    sections: List.filled_by(design.spots.size, spot => design.section(spot)),
    verdicts: List.filled_by(design.spots.size, spot => design.verdicts(spot)),
  }
}

// These are the badges and the ways that the page shows.
pub fn Report.standings(self) -> List<Standing> {
  claim terminates
  claim never panics
  claim result.size == 3
  claim sums_up(result[0], @design, :rat, @design.animals.rat)
  claim sums_up(result[1], @design, :cat, @design.animals.cat)
  claim sums_up(result[2], @design, :rabbit, @design.animals.rabbit)

  Species.all.map(species => @standing(species))
}

// The badge is green, and reads "Excluded", just when neither adults nor young have a route past
// the fence, on the ground of any spot. A way is listed just when it's open at some spot.
spec fn sums_up(standing: Standing, design: Design, species: Species, animal: Animal) -> Bool {
  is_excluded = every spot in design.spots {
    is_kept_out(Section(design.fence, spot.ground), animal)
  }

  standing.species == species
    and (standing.badge().label == "Excluded") == is_excluded
    and (standing.badge().tone == "success") == is_excluded
    and every attempt: Attempt {
      standing.ways_in.has(attempt) == (attempt.species == species and design.lets_in(attempt))
    }
}

fn Report.standing(self, species: Species) -> Standing {
  claim sums_up(result, @design, species, @design.animals.get(species))

  ways_in = attempts().filter(attempt => attempt.species == species and @lets_in(attempt))
  spec animal = @design.animals.get(species)
  prove every spot in 0..@design.spots.size {
    is_kept_out(@design.section(spot), animal) == every attempt: Attempt {
      attempt.species != species or @design.is_closed(spot, attempt)
    }
  }

  prove every attempt: Attempt {
    ways_in.has(attempt) == (attempt.species == species and @design.lets_in(attempt))
  }

  prove if ways_in.first() is some(attempt) {
    attempt.species == species and @design.lets_in(attempt)
  }

  Standing { species, ways_in }
}

pub fn attempts() -> List<Attempt> {
  claim every attempt: Attempt { result.has(attempt) }

  var all = List<Attempt>()
  for species in Species.all {
    for way in Way.all {
      for age in Age.all { all.push(Attempt { species, age, way }) }
    }
  }

  all
}

pub fn Report.lets_in(self, attempt: Attempt) -> Bool {
  claim result == @design.lets_in(attempt)

  @verdicts.size.any_below(spot => @is_open(spot, attempt))
}

pub fn Report.is_open(self, spot: Size, attempt: Attempt) -> Bool {
  require spot < @design.spots.size
  claim result != @design.is_closed(spot, attempt)

  @verdicts[spot][Int(attempt.species)].routes.any(route => route.attempt == attempt)
}

// Returns the spots where a way is open, in the list's order.
pub fn Report.open_at(self, attempt: Attempt) -> List<Size> {
  claim every spot: Size {
    result.has(spot) == (spot < @design.spots.size and not @design.is_closed(spot, attempt))
  }

  indexes(@verdicts.size).filter(spot => @is_open(spot, attempt))
}

// Returns the shown spot if a way is open there, and else the first where it is.
pub fn Report.spot_to_show(self, attempt: Attempt, shown: Size) -> Size {
  require shown < @design.spots.size
  claim result < @design.spots.size
  claim if @design.lets_in(attempt) { not @design.is_closed(result, attempt) }
  claim result == shown
    or (@design.is_closed(shown, attempt)
      and every spot in 0..result { @design.is_closed(spot, attempt) })

  if @is_open(shown, attempt) { shown } else { @open_at(attempt).min() else shown }
}

// Returns the species that get in at a spot.
pub fn Report.intruders(self, spot: Size) -> List<Species> {
  require spot < @design.spots.size
  claim every species: Species {
    result.has(species) != is_kept_out(@design.section(spot), @design.animals.get(species))
  }

  Species.all.filter(species => not @verdicts[spot][Int(species)].is_excluded())
}

// Returns a route for each species that gets in at the shown spot.
pub fn Report.drawn_at(self, shown: Size, wanted: Attempt?) -> List<Route> {
  require shown < @design.spots.size
  spec section = Section(@design.fence, @design.spots[shown].ground)

  // Every move is within that animal's limits, on that spot's ground.
  claim every route in result {
    is_route(section, route.attempt.abilities(@design.animals), route.moves, route.attempt.way)
  }

  claim every species: Species {
    (any route in result { route.attempt.species == species })
      != is_kept_out(section, @design.animals.get(species))
  }

  routes_to_draw(@verdicts[shown], wanted)
}

// Returns a spot's section in a changed design, without measuring the same rocks again.
pub fn Report.section_in(self, changed: Design, spot: Size) -> Section {
  require spot < @design.spots.size and spot < changed.spots.size
  claim result == changed.section(spot)

  @sections[spot].changed_to(changed.fence, changed.spots[spot].ground)
}

pub fn Report.would_open(self, changed: Design, spot: Size, attempt: Attempt) -> Bool {
  require spot < @design.spots.size and spot < changed.spots.size
  claim result == (@design.is_closed(spot, attempt) and not changed.is_closed(spot, attempt))

  abilities = attempt.abilities(changed.animals)
  not @is_open(spot, attempt)
    and find_route(@section_in(changed, spot), abilities, attempt.way) is not none
}
