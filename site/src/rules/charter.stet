// What has to be true of every vote. These functions never run. `Council.decide` and `Pet.tempt`
// claim them.
import ./council { Council, Vote }
import ./deals { Deal }
import ./heads { Head }
import ./ledger { Favor, Ledger }
import ./tally { Waits }
import ./things { Thing }

// Only heads that are awake vote, and only for what's on offer. Each one does vote, unless it fears
// all of that. The winner is the fair one, and there's none only if nobody voted.
pub spec fn obeys_the_awake(before: Council, offers: [Thing], vote: Vote) -> Bool {
  (every head: Head {
    match vote.ballots.of(head) {
      some(thing) => before.minds.of(head).is_awake and offers.has(thing)
      none => not before.minds.of(head).is_awake
        or offers.all(offer => before.minds.of(head).fears.has(offer))
    }
  })
    and match vote.winner {
      some(thing) => tally.is_fair_winner(vote.ballots, before.waits, thing)
      none => every head: Head { vote.ballots.of(head) is none }
    }
}

// Every head votes for its own wish, but for the partner in a deal. That head changes its vote to
// the asker's wish, which then wins.
pub spec fn keeps_the_deal(before: Council, offers: [Thing], vote: Vote) -> Bool {
  (every head: Head { vote.wishes.of(head) == before.minds.of(head).wish(offers) })
    and match vote.talks.deal {
      none => vote.ballots == vote.wishes
      some(Deal { request, terms }) => vote.wishes.of(request.asker) == request.thing
        and vote.wishes.of(request.partner) != request.thing
        and vote.winner == request.thing
        and (terms == :braves) == before.minds.of(request.partner).fears.has(request.thing)
        and every head: Head {
          vote.ballots.of(head)
            == if head == request.partner { some(request.thing) } else { vote.wishes.of(head) }
        }
    }
}

// The ledger records the deal, and nothing else.
pub spec fn keeps_the_books(before: Ledger, deal: Deal?, after: Ledger) -> Bool {
  some(Deal { request, terms }) = deal else return after.favors == before.favors
  favor = Favor { debtor: request.asker, creditor: request.partner, thing: request.thing }
  match terms {
    :gives_way => after.favors == before.favors + [favor]
    :braves => after.favors == before.favors + [favor, favor]
    :repays => after.lacks_oldest(before, request.partner, request.asker)
  }
}

// This goes by the ballots alone, whatever was said in the talks. A debt grows only if the creditor
// gave way to the debtor, and shrinks only if the debtor gave way to the creditor.
pub spec fn earns_every_favor(before: Council, offers: [Thing], vote: Vote, after: Ledger) -> Bool {
  every debtor: Head {
    every creditor: Head {
      change = after.debt(debtor, creditor) - before.ledger.debt(debtor, creditor)
      price = if votes_for_a_fear(before, vote, creditor) { 2 } else { 1 }
      change == 0
        or (change == price and gives_way(before, offers, vote, creditor, debtor))
        or (change == -1 and gives_way(before, offers, vote, debtor, creditor))
    }
  }
}

// A head that votes for something that it fears comes away with two more favors than it had.
pub spec fn pays_for_fear(before: Council, vote: Vote, after: Ledger) -> Bool {
  every head: Head {
    if votes_for_a_fear(before, vote, head) { after.due_to(head) == before.ledger.due_to(head) + 2 }
  }
}

// Nobody gives way for nothing. A head that votes against its wish earns a favor, or pays one back.
pub spec fn pays_for_giving_way(
  before: Council,
  offers: [Thing],
  vote: Vote,
  after: Ledger,
) -> Bool {
  every head: Head {
    vote.ballots.of(head) == before.minds.of(head).wish(offers)
      or after.due_to(head) > before.ledger.due_to(head)
      or after.owed_by(head) < before.ledger.owed_by(head)
  }
}

// Nobody spends a favor, or goes into debt, without getting its wish.
pub spec fn cheats_nobody(before: Council, offers: [Thing], vote: Vote, after: Ledger) -> Bool {
  every head: Head {
    if after.due_to(head) < before.ledger.due_to(head)
        or after.owed_by(head) > before.ledger.owed_by(head) {
      grants_wish(before, offers, vote, head)
    }
  }
}

// A head's wait ends when it gets its own wish, and otherwise grows by one.
pub spec fn counts_waits(before: Council, offers: [Thing], vote: Vote, after: Waits) -> Bool {
  every head: Head {
    after.of(head)
      == if grants_wish(before, offers, vote, head) { 0 } else { before.waits.of(head) + 1 }
  }
}

spec fn grants_wish(before: Council, offers: [Thing], vote: Vote, head: Head) -> Bool {
  vote.winner is not none and vote.winner == before.minds.of(head).wish(offers)
}

spec fn gives_way(before: Council, offers: [Thing], vote: Vote, head: Head, to: Head) -> Bool {
  vote.ballots.of(head) != before.minds.of(head).wish(offers)
    and vote.ballots.of(head) == vote.winner
    and grants_wish(before, offers, vote, to)
}

spec fn votes_for_a_fear(before: Council, vote: Vote, head: Head) -> Bool {
  vote.ballots.of(head) is some(thing) and before.minds.of(head).fears.has(thing)
}
