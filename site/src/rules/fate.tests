import ../helpers/robot

fn fate_at(levels: [Int; 3]) -> Fate {
  var trust = Trust()
  for pair in Pair.all { trust.add(pair, levels[Int(pair)] - trust.level(pair)) }
  of(trust)
}

test "the adult depends on which pairs became friends" {
  expect fate_at([15, 15, 20]) == :harmony
  expect fate_at([20, 14, 10]) == :committee
  expect fate_at([20, 9, 10]) == :go_between(:goat)
  expect fate_at([0, 9, 10]) == :left_out(:lion)
  expect fate_at([9, 9, 9]) == :quarrel
}

fn fate_with(care: robot.Care, seed: Int) -> Fate {
  of(robot.raise(seed, care).replay().pet.council.trust)
}

test "a careful keeper usually raises a flier, and a careless one doesn't" {
  set_time_limit(120s)
  seeds = List.filled_by(10, seed => seed)
  expect seeds.count(seed => fate_with(:careful, seed) == :harmony) >= 8
  expect seeds.count(seed => fate_with(:careless, seed) == :harmony) == 0
}
