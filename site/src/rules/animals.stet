// The animals, and the limits on what they can do.
import json { Json }
import ./lengths { Unit }

pub table Species | label: Str | plural: Str {
  rat             | "Rat"      | "Rats"
  cat             | "Cat"      | "Cats"
  rabbit          | "Rabbit"   | "Rabbits"
}

pub table Age | label: Str {
  adult       | "Adult"
  young       | "Young"
}

pub const max_limit = 9999

pub type Limit = Int where 0 <= it <= max_limit

// `squeeze` is the smallest opening that the animal fits through, in millimeters. The others are
// the most that it can do, in centimeters.
pub data Abilities is Json {
  jump_up: Limit,
  jump_across: Limit,
  climb: Limit,
  reach: Limit,
  dig: Limit,
  tunnel: Limit,
  squeeze: Limit,
}

pub table Ability | label: Str    | unit: Unit | meaning: Str {
  jump_up         | "Jump up"     | :cm        | "Above where it takes off"
  jump_across     | "Jump across" | :cm        | "Even at its full height"
  climb           | "Climb"       | :cm        | "Up mesh, a post or a rock"
  reach           | "Reach"       | :cm        | "Past sheet, or across a gap. Count a lunge in it."
  dig             | "Dig"         | :cm        | "Below the surface"
  tunnel          | "Tunnel"      | :cm        | "Along under a skirt"
  squeeze         | "Squeeze"     | :mm        | "The smallest gap it fits"
}

pub fn Abilities.limit(self, ability: Ability) -> edit Limit {
  match ability {
    :jump_up => @jump_up
    :jump_across => @jump_across
    :climb => @climb
    :reach => @reach
    :dig => @dig
    :tunnel => @tunnel
    :squeeze => @squeeze
  }
}

// The page's fields find a figure by its ability, its species and its age.
pub proof fn each_ability_has_its_own_limit(abilities: Abilities) {
  claim abilities == Abilities {
    jump_up: abilities.limit(:jump_up),
    jump_across: abilities.limit(:jump_across),
    climb: abilities.limit(:climb),
    reach: abilities.limit(:reach),
    dig: abilities.limit(:dig),
    tunnel: abilities.limit(:tunnel),
    squeeze: abilities.limit(:squeeze),
  }
}

pub data Animal is Json { adult: Abilities, young: Abilities }
pub data Animals is Json { rat: Animal, cat: Animal, rabbit: Animal }

pub fn Animals.get(self, species: Species) -> edit Animal {
  match species {
    :rat => @rat
    :cat => @cat
    :rabbit => @rabbit
  }
}

pub fn Animal.at(self, age: Age) -> edit Abilities {
  match age {
    :adult => @adult
    :young => @young
  }
}

// The verdict's claims look an animal up as the code does, so they'd miss a mix-up but for this.
pub proof fn each_animal_has_its_own_figures(animals: Animals, animal: Animal) {
  claim animals
    == Animals { rat: animals.get(:rat), cat: animals.get(:cat), rabbit: animals.get(:rabbit) }
  claim animal == Animal { adult: animal.at(:adult), young: animal.at(:young) }
}

// What one move asks of an animal. A climb's `smooth` is the widest stretch of it that has no grip.
pub type Effort =
  | jump(up: Int, across: Int)
  | climb(height: Int, smooth: Int)
  | reach(distance: Int)
  | dig(depth: Int)
  | tunnel(length: Int)
  | squeeze(opening: Int)

// A move that's exactly at a limit succeeds, since a tie has to go to the animal.
pub fn Abilities.allows(self, effort: Effort) -> Bool {
  match effort {
    :jump(up, across) => up <= @jump_up and across <= @jump_across
    :climb(height, smooth) => height <= @climb and smooth <= @reach
    :reach(distance) => distance <= @reach
    :dig(depth) => depth <= @dig
    :tunnel(length) => length <= @tunnel
    :squeeze(opening) => opening > 0 and opening >= @squeeze
  }
}

// Rounding an animal's abilities up, to be safe, never takes a move away from it.
pub proof fn stronger_animals_do_no_less(weak: Abilities, strong: Abilities, effort: Effort) {
  require weak.jump_up <= strong.jump_up and weak.jump_across <= strong.jump_across
  require weak.climb <= strong.climb and weak.reach <= strong.reach
  require weak.dig <= strong.dig and weak.tunnel <= strong.tunnel
  require weak.squeeze >= strong.squeeze
  claim if weak.allows(effort) { strong.allows(effort) }
}
