const stoat = Abilities {
  jump_up: 80,
  jump_across: 120,
  climb: 200,
  reach: 30,
  dig: 40,
  tunnel: 50,
  squeeze: 25,
}

test "a move at the limit is allowed" {
  efforts: List<Effort> = [
    :jump(80, 120), :climb(200, 30), :reach(30), :dig(40), :tunnel(50), :squeeze(25),
  ]
  expect efforts.all(effort => stoat.allows(effort))
}

test "a move just past any limit isn't" {
  efforts: List<Effort> = [
    :jump(81, 0), :jump(0, 121), :climb(201, 0), :climb(31, 31),
    :reach(31), :dig(41), :tunnel(51), :squeeze(24),
  ]
  expect not efforts.any(effort => stoat.allows(effort))
}

test "nothing squeezes through solid sheet" {
  expect not Abilities { ..stoat, squeeze: 0 }.allows(:squeeze(0))
}
