test "a basket has four different things for the occasion, with one for each head to love" (
  seed: Int,
  turn: Turn,
) {
  basket = luck.basket(seed, turn)
  expect basket.size == 4 and Set.of(basket).size == 4
  expect basket.all(thing => thing.kind == calendar.occasion(turn).kind)
  expect Head.all.all(head => basket.any(thing => thing.loved_by == head))
}

test "only two or three different things from the basket can be offered" {
  pet = Pet(1)
  basket = pet.basket()
  expect pet.can_be_offered(basket[..2]) and pet.can_be_offered(basket[1..])
  expect not pet.can_be_offered(basket[..1]) and not pet.can_be_offered(basket)
  expect not pet.can_be_offered([basket[0], basket[0]])
  expect not pet.can_be_offered([basket[0], :yarn])
}

test "there are 36 different arrangements of a basket, and each can be offered" (seed: Int) {
  pet = Pet(seed)
  expect pet.arrangements().size == 36 and Set.of(pet.arrangements()).size == 36
  expect pet.arrangements().all(offers => pet.can_be_offered(offers))
}

test "there's one nap a day after the first" (seed: Int) {
  nap_days = List
    .filled_by(calendar.turns, turn => turn)
    .filter(turn => luck.napper(seed, turn) is not none)
    .map(turn => calendar.day(turn))
  expect nap_days == [2, 3, 4, 5, 6, 7]
}

test "a head that goes to bed sulking misses breakfast, and gets up cheerful" {
  var pet = Pet { ..Pet(1), turn: 3 }
  pet.council.minds = per_head(head => Mind { likes: if head == :goat { [:roof] } else { [:box] } })
  _ = pet.tempt([:box, :roof])
  expect Head.all.map(head => pet.mind(head).is_awake) == [true, false, true]
  expect pet.tempt([:boot, :fish]).vote.ballots.goat is none
  expect not pet.mind(:goat).is_sulking
}

test "if every head is asleep, nothing is swallowed and everyone waits" {
  var pet = Pet(1)
  pet.council.minds = per_head(_ => Mind { is_awake: false })
  expect pet.tempt([:boot, :fish]).vote.winner is none
  expect pet.stomach.contents == [:egg] and pet.turn == 1 and pet.council.waits.lion == 1
}
