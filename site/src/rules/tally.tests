fn cast(lion: Thing?, goat: Thing?, snake: Thing?) -> Ballots { PerHead { lion, goat, snake } }
fn waited(lion: Int, goat: Int, snake: Int) -> Waits { PerHead { lion, goat, snake } }

test "two votes beat one, however long the one has waited" {
  expect winner(cast(:fish, :boot, :boot), waited(9, 0, 0)) == Thing.boot
  expect tie_breaker(cast(:fish, :boot, :boot), waited(9, 0, 0)) is none
}

test "a three-way tie goes to the head that has waited longest" {
  expect winner(cast(:fish, :boot, :egg), waited(1, 0, 2)) == Thing.egg
  expect tie_breaker(cast(:fish, :boot, :egg), waited(1, 0, 2)) == Head.snake
}

test "a head that didn't vote can't win a tie" {
  expect winner(cast(:fish, :boot, none), waited(1, 2, 7)) == Thing.boot
}

test "equal waits go to the elder head" {
  expect winner(cast(:fish, :boot, :egg), waited(0, 3, 3)) == Thing.boot
}

test "one vote is enough, and with none the body does nothing" {
  expect winner(cast(none, none, :egg), waited(5, 5, 0)) == Thing.egg
  expect tie_breaker(cast(none, none, :egg), waited(5, 5, 0)) is none
  expect winner(cast(none, none, none), waited(0, 0, 0)) is none
}
