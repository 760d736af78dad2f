import ../rules/animals { Limit }
import ../rules/samples { bare_fence, level_ground }

// No two limits are alike, so a gauge that took the wrong one would show it.
const stoat = Abilities {
  jump_up: 80,
  jump_across: 120,
  climb: 200,
  reach: 30,
  dig: 40,
  tunnel: 50,
  squeeze: 25,
}

fn shown(effort: Effort) -> Text {
  gauges(effort, stoat).map(each => "{each.label} ({each.percent}%)").join(", ")
}

test shown {
  :jump(20, 60)  => "20 of 80 cm up (25%), 60 of 120 cm across (50%)"
  :climb(150, 0) => "150 of 200 cm climbed (75%)"
  :climb(150, 3) => "150 of 200 cm climbed (75%), 3 of 30 cm past sheet (10%)"
  :reach(30)     => "30 of 30 cm reach (100%)"
  :dig(8)        => "8 of 40 cm deep (20%)"
  :tunnel(20)    => "20 of 50 cm long (40%)"
  :squeeze(40)   => "Needs 25 mm, has 40 (62%)"
}

test "a way down the fence isn't told as a climb, and takes none of the animal's" {
  down = Move { kind: :climb, from: :hold(:fence, 104), to: :climbed(:fence, 80) }
  expect describe(Section(bare_fence, level_ground), stoat, down) == Step {
    sentence: "Lets itself down to the fence at 80 cm",
    gauges: [Gauge { label: "0 of 200 cm climbed", percent: 0 }],
  }
}

test "no gauge is over full for a move that's within the limits" (
  able: Abilities,
  a: Limit,
  b: Limit,
) {
  efforts: List<Effort> = [:jump(a, b), :climb(a, b), :reach(a), :dig(a), :tunnel(a), :squeeze(a)]
  for effort in efforts.filter(each => able.allows(each)) {
    expect gauges(effort, able).all(each => 0 <= each.percent <= 100)
  }
}
