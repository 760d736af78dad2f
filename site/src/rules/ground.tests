const hummock = Ground { survey: [-20, 40, 100, 60, 60], rocks: [] }

test "the ground runs straight between surveyed points" {
  distances: List<Distance> = [0, 50, 100, 150, 300, 375, 500]
  expect distances.map(at => hummock.elevation(at)) == [0, -10, -20, 10, 100, 70, 60]
}

test "a rock stands on the highest ground under it" {
  expect hummock.top_of(Rock { distance: 200, width: 50, height: 30 }).height == 70 + 30
  expect hummock.top_of(Rock { distance: 280, width: 60, height: 30 }).height == 100 + 30
}

test "new rocks are spread out, up to the limit" {
  var ground = copy hummock
  for _ in 0..5 { ground.add_rock() }
  expect ground.rocks.map(rock => rock.distance).sorted() == [100, 200, 300, 400]
}
