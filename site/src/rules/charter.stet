// What has to be true of every vote. These functions never run. `Council.decide` and `Pet.tempt`
// claim them.
import ./council { Council, Vote }
import ./heads { Head }
import ./ledger { Ledger }
import ./tally { Waits }
import ./things { Thing }

// Only heads that are awake vote, and only for what's on offer. Each one does vote, unless it fears
// all of that. The winner is the fair one, and there's none only if nobody voted.
pub spec fn obeys_the_awake(before: Council, offers: [Thing], vote: Vote) -> Bool {
  (every head: Head {
    match vote.ballots.of(head) {
      some(thing) => before.minds.of(head).is_awake and offers.has(thing)
      none => not before.minds.of(head).is_awake
        or offers.all(offer => before.minds.of(head).fears.has(offer))
    }
  })
    and match vote.winner {
      some(thing) => tally.is_fair_winner(vote.ballots, before.waits, thing)
      none => every head: Head { vote.ballots.of(head) is none }
    }
}

// A head that votes for something that it fears comes away with more favors than it had.
pub spec fn pays_for_fear(before: Council, vote: Vote, after: Ledger) -> Bool {
  every head: Head {
    if vote.ballots.of(head) is some(thing) and before.minds.of(head).fears.has(thing) {
      after.due_to(head) > before.ledger.due_to(head)
    }
  }
}

// Nobody gives way for nothing. A head that votes against its wish earns a favor, or pays one back.
pub spec fn pays_for_giving_way(
  before: Council,
  offers: [Thing],
  vote: Vote,
  after: Ledger,
) -> Bool {
  every head: Head {
    vote.ballots.of(head) == before.minds.of(head).wish(offers)
      or after.due_to(head) > before.ledger.due_to(head)
      or after.owed_by(head) < before.ledger.owed_by(head)
  }
}

// Nobody spends a favor, or goes into debt, without getting its wish.
pub spec fn cheats_nobody(before: Council, offers: [Thing], vote: Vote, after: Ledger) -> Bool {
  every head: Head {
    if after.due_to(head) < before.ledger.due_to(head)
        or after.owed_by(head) > before.ledger.owed_by(head) {
      grants_wish(before, offers, vote, head)
    }
  }
}

// A head's wait ends when it gets its own wish, and otherwise grows by one.
pub spec fn counts_waits(before: Council, offers: [Thing], vote: Vote, after: Waits) -> Bool {
  every head: Head {
    after.of(head)
      == if grants_wish(before, offers, vote, head) { 0 } else { before.waits.of(head) + 1 }
  }
}

spec fn grants_wish(before: Council, offers: [Thing], vote: Vote, head: Head) -> Bool {
  vote.winner is not none and vote.winner == before.minds.of(head).wish(offers)
}
