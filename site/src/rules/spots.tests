import random
import ./examples { dune, headland }
import ./random_designs { random_perimeter }
import ./samples { level_ground, outline }

fn spot_at(east: Int, north: Int) -> Spot {
  Spot { name: "Here", position: Position { east, north }, ground: level_ground }
}

fn spots_on_headland(count: Int) -> Spots {
  var spots: Spots = only_spot(dune, headland)
  for _ in 1..count { add_spot(edit spots, headland) }
  spots
}

test "a spot is on every side within 5 m, and past a side's end that's measured to its corner" {
  expect spot_at(80, -5).sides(headland) == [4]
  expect spot_at(123, -4).sides(headland) == [3, 4]
  expect spot_at(0, 30).sides(headland) == [0, 5]
  expect spot_at(80, -6).sides(headland) == [] and spot_at(124, -4).sides(headland) == []
}

test "a side may have no length, or cross the whole plan" {
  expect spot_at(3, 4).sides(outline([(0, 0), (0, 0), (0, -90)])) == [0, 1, 2]
  expect spot_at(4, 4).sides(outline([(0, 0), (0, 0), (0, -90)])) == []
  vast = outline([(-9999, -9999), (9999, 9999), (9999, -9999)])
  expect spot_at(0, 7).sides(vast) == [0] and spot_at(0, 8).sides(vast) == []
  expect spot_at(-9999, 9999).sides(vast) == []
}

// Closes in on the side's nearest point, by dropping the farther third each time.
fn plain_distance(side: Side, place: Position) -> F64 {
  var low = 0.0, high = 1.0
  for _ in 0..90 {
    third = (high - low) / 3.0
    if distance_from(side, low + third, place) < distance_from(side, high - third, place) {
      high -= third
    } else {
      low += third
    }
  }

  distance_from(side, low, place)
}

fn distance_from(side: Side, share: F64, place: Position) -> F64 {
  east = F64(side.from.east) * (1.0 - share) + F64(side.to.east) * share
  north = F64(side.from.north) * (1.0 - share) + F64(side.to.north) * share
  (east - F64(place.east)).hypot(north - F64(place.north))
}

test "on random perimeters, a spot's sides are those that a plain search finds near it" {
  var dice = random.new(11), on = 0, off = 0
  for _ in 0..1000 {
    side = random_perimeter(edit dice).sides()[0]
    near = [side.from, side.middle(), side.to][dice.below(3)]
    spot = spot_at(
      (near.east + dice.below(15) - 7).clamp(-9999, 9999),
      (near.north + dice.below(15) - 7).clamp(-9999, 9999),
    )

    is_near = plain_distance(side, spot.position) <= 5.000_000_001
    expect (side, spot.position, spot.is_on(side)) == (side, spot.position, is_near)
    if is_near { on += 1 } else { off += 1 }
  }

  expect on > 200 and off > 200
}

test "new spots go to each bare side in turn, and then to the first, up to the limit" {
  spots = spots_on_headland(21)
  expect spots.map(spot => Text(spot.name)) == List.filled_by(20, i => "Spot {i + 1}")
  expect spots[..8].map(spot => "{spot.position.east},{spot.position.north}")
    == ["15,50", "62,75", "117,65", "130,25", "80,0", "20,15", "15,50", "15,50"]
  expect spots[0].ground == dune and spots[1..].all(spot => spot.ground == level_ground)
  expect unsurveyed_sides(spots[..3], headland) == [3, 4, 5]
}

test "a removed spot's name and side are used again, and the only spot stays" {
  var spots: Spots = spots_on_headland(3)
  second = copy spots[1]
  remove_spot(edit spots, 1)
  add_spot(edit spots, headland)
  expect spots.size == 3 and spots[2] == second
  for _ in 0..3 { remove_spot(edit spots, 0) }
  expect spots == [second]
}

test "a name is trimmed, has 1 to 30 characters, and is no other spot's" {
  spots = spots_on_headland(2)
  expect name_for(spots, 1, each(" Gully ", "\u{a0}Gully\u{3000}")) == "Gully"
  for name in ["Spot 2", "spot 1", "x", "ō".repeat(30)] {
    expect name_for(spots, 1, " {name} ") == name
  }

  for name in ["", "  ", "\u{a0}", "Spot 1", " Spot 1", "x".repeat(31)] {
    expect name_for(spots, 1, name) is none
  }
}
