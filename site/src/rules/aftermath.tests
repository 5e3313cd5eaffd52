fn seated(lion: Mind, goat: Mind, snake: Mind) -> Council {
  Council { minds: PerHead { lion, goat, snake } }
}

// Holds a vote, and returns the trust of Lion and Goat, Lion and Snake, and Goat and Snake.
fn trust_after(edit council: Council, offers: [Thing]) -> List<Int> {
  vote = council.decide(offers)
  happened = effects(council.minds, Stomach(), vote)
  apply(edit council, happened)
  Pair.all.map(pair => Int(council.trust.level(pair)))
}

test "a favor builds a little trust when it's given, and more when it's repaid" {
  var council = seated(
    Mind { loves: [:fish], likes: [:thistle] },
    Mind { loves: [:cabbage, :thistle], likes: [:fish, :pepper] },
    Mind { loves: [:pepper], likes: [:cabbage] },
  )
  expect trust_after(edit council, [:fish, :cabbage]) == [4, 6, 4]
  expect trust_after(edit council, [:thistle, :pepper]) == [4, 9, 4]
}

test "a head that's outvoted into something it dislikes sulks until it gets something it likes" {
  fan = Mind { likes: [:fish, :egg] }
  var council = seated(fan, fan, Mind { likes: [:boot, :egg] })
  expect trust_after(edit council, [:fish, :boot]) == [4, 3, 3]
  expect council.minds.snake.is_sulking
  expect trust_after(edit council, [:egg, :boot]) == [5, 4, 4]
  expect not council.minds.snake.is_sulking
}

test "three votes for one thing build trust only if all three are glad of it" {
  fan = Mind { likes: [:fish] }
  var council = seated(fan, fan, Mind {})
  expect trust_after(edit council, [:fish, :boot]) == [4, 4, 4]
}

test "being dragged into a fear costs double, unless the head sleeps through it" {
  fan = Mind { loves: [:steak] }
  var council = seated(fan, Mind { fears: [:steak], is_awake: false }, fan)
  expect trust_after(edit council, [:steak, :boot]) == [4, 4, 4]
  council.minds.goat.is_awake = true
  expect trust_after(edit council, [:steak, :boot]) == [2, 4, 2]
}

test "a fear that's faced for a friend is gone" {
  var council = seated(Mind { loves: [:steak] }, Mind { fears: [:steak] }, Mind { is_awake: false })
  council.waits.goat = 1
  council.trust.add(:lion_goat, 6)
  expect trust_after(edit council, [:steak, :boot]) == [14, 4, 4]
  expect council.minds.goat.feeling(:steak) == :likes
}

test "an upset stomach sours every pair" {
  asleep = Mind { is_awake: false }
  var council = seated(asleep, Mind { loves: [:crag] }, asleep)
  expect trust_after(edit council, [:crag, :yarn]) == [3, 3, 3]
}
