import ./design { first_design }
import ./examples { Preset }
import ./samples { three_spots, with_rocky_spot }

const leap = Attempt { species: :cat, age: :adult, way: :over }

test "one rock at one spot is enough to let a species in" {
  sound = Design { ..first_design, fence: Preset.full_exclusion.fence() }
  report = Report(with_rocky_spot(sound, (100, 50, 90)))
  expect report.standings().map(standing => standing.ways_in) == [[], [leap], []]
  expect report.standings().map(standing => standing.badge()) == [:excluded, :gets_in, :excluded]
  expect report.open_at(leap) == [1]
  expect report.drawn_at(0, leap) == [] and report.drawn_at(1, none)[0].attempt == leap
}

test "each spot has its own intruders, and a way that's open at several is listed once" {
  report = Report(three_spots())
  expect indexes(3).map(spot => report.intruders(spot))
    == [[:rat, :cat, :rabbit], [:rat, :cat, :rabbit], [:rat, :rabbit]]
  expect report.standings()[1].ways_in == [leap] and report.open_at(leap) == [0, 1]
}
