// One whole vote, from the wishes through the deals to the count. The brief's rules are claimed
// here.
import ./deals { Deal, Talks, Terms }
import ./heads { Head, PerHead, per_head }
import ./ledger { Favor, Ledger }
import ./mind { Mind }
import ./tally { Ballots, Waits }
import ./things { Thing }
import ./trust { Trust }

pub data Council {
  minds: PerHead<Mind>,
  waits: Waits = PerHead { lion: 0, goat: 0, snake: 0 },
  ledger: Ledger = Ledger(),
  trust: Trust = Trust(),
}

pub data Vote { wishes: Ballots, talks: Talks, ballots: Ballots, winner: Thing? }

// Only heads that are awake vote, and only for what's on offer. Each one does vote, unless it fears
// all of that. The winner is the fair one, and there's none only if nobody voted.
pub spec fn obeys_the_awake(before: Council, offers: [Thing], vote: Vote) -> Bool {
  (every head: Head {
    match vote.ballots.of(head) {
      some(thing) => before.minds.of(head).is_awake and offers.has(thing)
      none => not before.minds.of(head).is_awake
        or offers.all(offer => before.minds.of(head).fears.has(offer))
    }
  })
    and match vote.winner {
      some(thing) => tally.is_fair_winner(vote.ballots, before.waits, thing)
      none => every head: Head { vote.ballots.of(head) is none }
    }
}

// A head that votes for something that it fears comes away with more favors than it had.
pub spec fn pays_for_fear(before: Council, vote: Vote, after: Ledger) -> Bool {
  every head: Head {
    if vote.ballots.of(head) is some(thing) and before.minds.of(head).fears.has(thing) {
      after.due_to(head) > before.ledger.due_to(head)
    }
  }
}

pub fn Council.decide(edit self, offers: [Thing]) -> Vote {
  claim obeys_the_awake(old self, offers, result)
  claim pays_for_fear(old self, result, @ledger)

  // Nobody gives way for nothing. It earns a favor, or pays one back.
  claim every head: Head {
    result.ballots.of(head) == (old @minds).of(head).wish(offers)
      or @ledger.due_to(head) > old @ledger.due_to(head)
      or @ledger.owed_by(head) < old @ledger.owed_by(head)
  }

  // Nobody spends a favor, or goes into debt, without getting its wish.
  claim every head: Head {
    if @ledger.due_to(head) < old @ledger.due_to(head)
        or @ledger.owed_by(head) > old @ledger.owed_by(head) {
      result.winner is not none and result.winner == (old @minds).of(head).wish(offers)
    }
  }

  // A head's wait ends when it gets its own wish, and otherwise grows by one.
  claim every head: Head {
    is_granted = result.winner is not none and result.winner == (old @minds).of(head).wish(offers)
    @waits.of(head) == if is_granted { 0 } else { (old @waits).of(head) + 1 }
  }

  wishes = per_head(head => @minds.of(head).wish(offers))
  talks = deals.negotiate(deals.requests(@minds, wishes, @waits, @ledger), @minds, @ledger, @trust)

  var ballots = wishes
  if talks.deal is some(Deal { request, terms }) {
    ballots.of(request.partner) = request.thing
    record(edit @ledger, request.asker, request.partner, request.thing, terms)
  }

  winner = tally.winner(ballots, @waits)
  @waits = per_head(head => {
    if winner is not none and winner == wishes.of(head) { 0 } else { @waits.of(head) + 1 }
  })

  Vote { wishes, talks, ballots, winner }
}

fn record(edit ledger: Ledger, asker: Head, partner: Head, thing: Thing, terms: Terms) {
  proved require terms != :repays or ledger.debt(partner, asker) > 0
  spec granted = match terms {
    :repays => 0
    :gives_way => 1
    :braves => 2
  }

  spec repaid = if terms == :repays { 1 } else { 0 }
  claim every head: Head {
    ledger.due_to(head) - old ledger.due_to(head)
      == if head == partner { granted } else if head == asker { -repaid } else { 0 }
  }

  claim every head: Head {
    ledger.owed_by(head) - old ledger.owed_by(head)
      == if head == asker { granted } else if head == partner { -repaid } else { 0 }
  }

  favor = Favor { debtor: asker, creditor: partner, thing }
  match terms {
    :repays => ledger.settle(partner, asker)
    :gives_way => ledger.grant(favor)
    :braves => {
      ledger.grant(favor)
      ledger.grant(favor)
    }
  }
}
