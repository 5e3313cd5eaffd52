import ./deals { Excuse, Request }

// Over the fish and the cabbage, Lion stands to lose by two votes to one.
fn at_odds() -> Council {
  Council {
    minds: PerHead {
      lion: Mind { loves: [:fish] },
      goat: Mind { loves: [:cabbage] },
      snake: Mind { likes: [:cabbage] },
    },
  }
}

fn owes(debtor: Head, creditor: Head) -> Favor { Favor { debtor, creditor, thing: :yarn } }
fn excuses(vote: Vote) -> List<Excuse> { vote.talks.refusals.map(refusal => refusal.excuse) }

test "a head that gives way earns a favor, and keeps its place in the queue" {
  var council = at_odds()
  vote = council.decide([:fish, :cabbage])
  expect excuses(vote) == [:smitten]
  expect vote.talks.deal
    == Deal { request: Request { asker: :lion, partner: :snake, thing: :fish }, terms: :gives_way }
  expect vote.winner == Thing.fish
  expect council.ledger.favors == [Favor { debtor: :lion, creditor: :snake, thing: :fish }]
  expect council.waits == PerHead { lion: 0, goat: 1, snake: 1 }
}

test "a favor is called in before a new one is offered, even from a head that sulks" {
  var council = at_odds()
  council.trust.add(:lion_goat, 6)
  council.ledger.grant(owes(:snake, :lion))
  council.minds.snake.is_sulking = true
  vote = council.decide([:fish, :cabbage])
  expect vote.ballots.snake == Thing.fish and vote.winner == Thing.fish
  expect council.ledger.favors.is_empty()
}

test "a head gives up something that it loves for a friend" {
  var council = at_odds()
  council.trust.add(:lion_goat, 6)
  expect council.decide([:fish, :cabbage]).ballots.goat == Thing.fish
}

test "a sulking head makes no new deal" {
  var council = at_odds()
  council.minds.snake.is_sulking = true
  vote = council.decide([:fish, :cabbage])
  expect excuses(vote) == [:smitten, :sulking] and vote.winner == Thing.cabbage
}

test "credit runs out after two favors" {
  var council = at_odds()
  expect council.decide([:fish, :cabbage]).winner == Thing.fish
  expect council.decide([:fish, :cabbage]).winner == Thing.fish
  expect excuses(council.decide([:fish, :cabbage])) == [:smitten, :owed_too_much]
}

test "a head with several excuses gives fear first, and then its sulk" {
  var council = at_odds()
  council.ledger.grant(owes(:lion, :snake))
  council.ledger.grant(owes(:lion, :snake))
  council.minds.snake.is_sulking = true
  expect excuses(council.decide([:fish, :cabbage])) == [:smitten, :sulking]
  council.minds.snake.fears = [:fish]
  expect excuses(council.decide([:fish, :cabbage])) == [:smitten, :afraid]
}

test "a debt can't buy a vote for something that's feared" {
  var council = at_odds()
  council.minds.snake.fears = [:fish]
  council.ledger.grant(owes(:snake, :lion))
  council.trust.add(:lion_snake, 5)
  vote = council.decide([:fish, :cabbage])
  expect excuses(vote) == [:smitten, :afraid] and vote.winner == Thing.cabbage
  expect council.ledger.debt(:snake, :lion) == 1
}

test "a friend faces a fear for two favors" {
  var council = at_odds()
  council.minds.snake.fears = [:fish]
  council.trust.add(:lion_snake, 6)
  expect council.decide([:fish, :cabbage]).winner == Thing.fish
  expect council.ledger.debt(:lion, :snake) == 2
}

test "a head bargains for what it merely likes only to escape a fear" {
  var council = at_odds()
  council.minds.lion = Mind { likes: [:fish] }
  expect council.decide([:fish, :cabbage]).talks == Talks {}
  council.minds.lion.fears = [:cabbage]
  expect council.decide([:fish, :cabbage]).winner == Thing.fish
}

test "a head that tries to call in a favor for what it merely likes pays a frightened friend" {
  var council = at_odds()
  council.minds.lion = Mind { likes: [:fish] }
  council.minds.snake.fears = [:fish]
  council.trust.add(:lion_snake, 6)
  expect council.decide([:fish, :cabbage]).talks == Talks {}
  council.ledger.grant(owes(:snake, :lion))
  expect council.decide([:fish, :cabbage]).winner == Thing.fish
  expect council.ledger.debt(:lion, :snake) == 2 and council.ledger.debt(:snake, :lion) == 1
}

test "a sleeping head isn't woken to pay a debt" {
  var council = at_odds()
  council.minds.snake.is_awake = false
  council.ledger.grant(owes(:snake, :lion))
  council.waits.goat = 1
  vote = council.decide([:fish, :cabbage])
  expect vote.ballots.snake is none and vote.winner == Thing.cabbage
}
