import random
import ./pet { Pet }
import ./things { Thing }

fn fate_at(levels: [Int; 3]) -> Fate {
  var trust = Trust()
  for pair in Pair.all { trust.add(pair, levels[Int(pair)] - trust.level(pair)) }
  of(trust)
}

test "the adult depends on which pairs became friends" {
  expect fate_at([15, 15, 20]) == :harmony
  expect fate_at([20, 14, 10]) == :committee
  expect fate_at([20, 9, 10]) == :go_between(:goat)
  expect fate_at([0, 9, 10]) == :left_out(:lion)
  expect fate_at([9, 9, 9]) == :quarrel
}

fn arrangements(basket: [Thing]) -> List<List<Thing>> {
  var found = List<List<Thing>>()
  for first in basket {
    for second in basket.filter(thing => thing != first) {
      found.push([first, second])
      for third in basket.filter(thing => thing != first and thing != second) {
        found.push([first, second, third])
      }
    }
  }

  found
}

// A careful keeper looks one vote ahead, and minds the weakest pair most.
fn worth(take pet: Pet, offers: [Thing]) -> Int {
  _ = pet.tempt(offers)
  -Pair.all.sum(pair => (30 - pet.council.trust.level(pair)).pow(2))
}

// The keeper considers this many arrangements for each vote, and so with one it plays at random.
fn raise(seed: Int, considered: Size) -> Trust {
  var pet = Pet(seed), rng = random.new(seed)
  while not pet.is_grown() {
    ideas = rng.sample(arrangements(pet.basket()), considered)
    _ = pet.tempt(ideas.max_by(offers => worth(pet, offers)) else panic("no ideas"))
  }

  pet.council.trust
}

test "a careful keeper usually raises a flier, and a careless one doesn't" {
  set_time_limit(120s)
  seeds = List.filled_by(10, seed => seed)
  expect seeds.count(seed => of(raise(seed, 36)) == :harmony) >= 8
  expect seeds.count(seed => of(raise(seed, 1)) == :harmony) == 0
}
