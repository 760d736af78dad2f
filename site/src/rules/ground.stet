// The ground outside the fence. Distances are measured outward from the fence and elevations upward
// from its foot, in centimeters.
import json { Json }

pub const survey_step = 100
pub const survey_count = 5
pub const max_distance = survey_step * survey_count
pub const max_rocks = 4

pub type Distance = Int where 0 <= it <= max_distance
pub type Elevation = Int where -60 <= it <= 200
pub type Altitude = Int where -60 <= it <= 350
pub type RockDistance = Int where 10 <= it <= 400
pub type RockWidth = Int where 20 <= it <= 100
pub type RockHeight = Int where 10 <= it <= 150

// `distance` is to the nearer edge of its top.
pub data Rock is Json { distance: RockDistance, width: RockWidth, height: RockHeight }

pub type Survey = List<Elevation> where it.size == survey_count
pub type Rocks = List<Rock> where it.size <= max_rocks

// The survey has the elevation at each meter, beginning one meter out.
pub data Ground is Json { survey: Survey, rocks: Rocks }

// A level place to jump from or land on. It's a single point if `near` and `far` are the same.
pub data Ledge { near: Distance, far: Distance, height: Altitude } where near <= far

// The ground runs straight from each surveyed point to the next.
pub fn Ground.elevation(self, distance: Distance) -> Elevation {
  spec points = [0] + @survey.map(elevation => Int(elevation))

  // It's less than a centimeter off that line, so it passes through each point exactly.
  claim every i in 0..survey_count {
    past = distance - i * survey_step
    exact = points[i] * (survey_step - past) + points[i + 1] * past
    if 0 <= past <= survey_step { (result * survey_step - exact).abs() < survey_step }
  }

  step = min(distance / survey_step, survey_count - 1)
  nearer = if step == 0 { 0 } else { @survey[step - 1] }
  nearer + (@survey[step] - nearer) * (distance - step * survey_step) / survey_step
}

// Returns where the ground is highest between two distances.
pub fn Ground.summit(self, near: Distance, far: Distance) -> Distance {
  require near <= far
  claim near <= result <= far
  claim every distance in near..=far { @elevation(distance) <= @elevation(result) }

  var best = near
  for distance in near..far + 1 {
    if @elevation(distance) > @elevation(best) { best = distance }
  }

  best
}

// A rock's height is measured from the highest ground under it, so a slope never buries it.
pub fn Ground.top_of(self, rock: Rock) -> Ledge {
  claim result.near == rock.distance and result.far == rock.distance + rock.width
  claim every at in result.near..=result.far { @elevation(at) + rock.height <= result.height }
  claim any at in result.near..=result.far { @elevation(at) + rock.height == result.height }

  (near, far) = (rock.distance, rock.distance + rock.width)
  Ledge { near, far, height: @elevation(@summit(near, far)) + rock.height }
}

// Puts a new rock as far as it can from the others.
pub fn Ground.add_rock(edit self) {
  if @rocks.size >= max_rocks { return }
  choices: List<RockDistance> = [200, 100, 300, 400]
  room = choices.max_by(at => @rocks.map(rock => (rock.distance - at).abs()).min() else 0)
  if room is some(distance) { @rocks.push(Rock { distance, width: 50, height: 50 }) }
}

pub fn Ground.remove_rock(edit self, index: Size) {
  if index < @rocks.size { _ = @rocks.remove(index) }
}
