// What has to be true of every vote. These functions never run. `Pet.tempt` claims them all, and so
// does every `Episode`.
import ./council { Council, Vote }
import ./deals { Deal }
import ./heads { Head }
import ./ledger { Favor, Ledger }
import ./tally { Ballots, Waits }
import ./things { Thing }
import ./trust { Pair }

pub spec fn is_kept(before: Council, offers: [Thing], vote: Vote, after: Council) -> Bool {
  obeys_the_awake(before, offers, vote)
    and keeps_the_deal(before, offers, vote)
    and keeps_the_books(before.ledger, vote.talks.deal, after.ledger)
    and earns_every_favor(before, offers, vote, after.ledger)
    and pays_for_fear(before, vote, after.ledger)
    and keeps_fears(before, vote, after)
    and pays_for_giving_way(before, offers, vote, after.ledger)
    and cheats_nobody(before, offers, vote, after.ledger)
    and honors_favors(before, vote.wishes, vote.talks.deal)
    and deals_when_willing(before, vote.wishes, vote.talks.deal)
    and counts_waits(before, offers, vote, after.waits)
}

// Only heads that are awake vote, and only for what's on offer. Each one does vote, unless it fears
// all of that. The winner is the fair one, and there's none only if nobody voted.
pub spec fn obeys_the_awake(before: Council, offers: [Thing], vote: Vote) -> Bool {
  (every head: Head {
    match vote.ballots.of(head) {
      some(thing) => before.minds.of(head).is_awake and offers.has(thing)
      none => not before.minds.of(head).is_awake
        or offers.all(offer => before.minds.of(head).fears.has(offer))
    }
  })
    and match vote.winner {
      some(thing) => tally.is_fair_winner(vote.ballots, before.waits, thing)
      none => every head: Head { vote.ballots.of(head) is none }
    }
}

// Every head votes for its own wish, but for the partner in a deal. That head changes its vote to
// the asker's wish, which then wins.
pub spec fn keeps_the_deal(before: Council, offers: [Thing], vote: Vote) -> Bool {
  (every head: Head { vote.wishes.of(head) == before.minds.of(head).wish(offers) })
    and match vote.talks.deal {
      none => vote.ballots == vote.wishes
      some(Deal { request, terms }) => vote.wishes.of(request.asker) == request.thing
        and vote.wishes.of(request.partner) != request.thing
        and vote.winner == request.thing
        and (terms == :braves) == before.minds.of(request.partner).fears.has(request.thing)
        and every head: Head {
          vote.ballots.of(head)
            == if head == request.partner { some(request.thing) } else { vote.wishes.of(head) }
        }
    }
}

// The ledger records the deal, and nothing else.
pub spec fn keeps_the_books(before: Ledger, deal: Deal?, after: Ledger) -> Bool {
  some(Deal { request, terms }) = deal else return after.favors == before.favors
  favor = Favor { debtor: request.asker, creditor: request.partner, thing: request.thing }
  match terms {
    :gives_way => after.favors == before.favors + [favor]
    :braves => after.favors == before.favors + [favor, favor]
    :repays => after.lacks_oldest(before, request.partner, request.asker)
  }
}

// This goes by the ballots alone, whatever was said in the talks. A debt grows only if the creditor
// gave way to the debtor, and shrinks only if the debtor gave way to the creditor.
pub spec fn earns_every_favor(before: Council, offers: [Thing], vote: Vote, after: Ledger) -> Bool {
  every debtor: Head {
    every creditor: Head {
      change = after.debt(debtor, creditor) - before.ledger.debt(debtor, creditor)
      price = if votes_for_a_fear(before, vote, creditor) { 2 } else { 1 }
      change == 0
        or (change == price and gives_way(before, offers, vote, creditor, debtor))
        or (change == -1 and gives_way(before, offers, vote, debtor, creditor))
    }
  }
}

// A head that votes for something that it fears comes away with two more favors than it had.
pub spec fn pays_for_fear(before: Council, vote: Vote, after: Ledger) -> Bool {
  every head: Head {
    if votes_for_a_fear(before, vote, head) { after.due_to(head) == before.ledger.due_to(head) + 2 }
  }
}

// A head loses a fear just when it votes for that thing, and never gains one. Its loves stay.
pub spec fn keeps_fears(before: Council, vote: Vote, after: Council) -> Bool {
  every head: Head {
    after.minds.of(head).loves == before.minds.of(head).loves and every thing: Thing {
      after.minds.of(head).fears.has(thing)
        == (before.minds.of(head).fears.has(thing) and vote.ballots.of(head) != thing)
    }
  }
}

// Nobody gives way for nothing. A head that votes against its wish earns a favor, or pays one back.
pub spec fn pays_for_giving_way(
  before: Council,
  offers: [Thing],
  vote: Vote,
  after: Ledger,
) -> Bool {
  every head: Head {
    vote.ballots.of(head) == before.minds.of(head).wish(offers)
      or after.due_to(head) > before.ledger.due_to(head)
      or after.owed_by(head) < before.ledger.owed_by(head)
  }
}

// Nobody spends a favor, or goes into debt, without getting its wish.
pub spec fn cheats_nobody(before: Council, offers: [Thing], vote: Vote, after: Ledger) -> Bool {
  every head: Head {
    if after.due_to(head) < before.ledger.due_to(head)
        or after.owed_by(head) > before.ledger.owed_by(head) {
      grants_wish(before, offers, vote, head)
    }
  }
}

// A favor can be called in. If any head is in a position to call one in, the deal repays a favor.
pub spec fn honors_favors(before: Council, wishes: Ballots, deal: Deal?) -> Bool {
  every asker: Head {
    every partner: Head {
      if can_call_in(before, wishes, asker, partner) { deal is some(Deal { terms: :repays, .. }) }
    }
  }
}

// Every deal is one that its two heads were in a position to make, and the talks end without one
// only if no two heads could bargain.
pub spec fn deals_when_willing(before: Council, wishes: Ballots, deal: Deal?) -> Bool {
  match deal {
    some(Deal { request, terms: :repays }) =>
      can_call_in(before, wishes, request.asker, request.partner)
    some(Deal { request, .. }) => can_bargain(before, wishes, request.asker, request.partner)
    none => every asker: Head {
      every partner: Head { not can_bargain(before, wishes, asker, partner) }
    }
  }
}

// The asker is losing to something that it likes less, and its debtor is awake and isn't afraid.
spec fn can_call_in(before: Council, wishes: Ballots, asker: Head, partner: Head) -> Bool {
  wishes.of(asker) is some(thing)
    and tally.winner(wishes, before.waits) is some(leader)
    and before.minds.of(asker).prefers(thing, leader)
    and before.ledger.debt(partner, asker) > 0
    and before.minds.of(partner).is_awake
    and not before.minds.of(partner).fears.has(thing)
}

// The asker is losing what it loves, or losing to what it fears, or would call in a favor but for
// the partner's fear. The partner is awake, isn't sulking, and isn't owed two favors by it yet.
// Only a friend faces a fear or gives up a love.
spec fn can_bargain(before: Council, wishes: Ballots, asker: Head, partner: Head) -> Bool {
  (mind, other) = (before.minds.of(asker), before.minds.of(partner))
  asker != partner
    and wishes.of(asker) is some(thing)
    and tally.winner(wishes, before.waits) is some(leader)
    and mind.prefers(thing, leader)
    and (mind.loves.has(thing)
      or mind.fears.has(leader)
      or (before.ledger.debt(partner, asker) > 0 and other.fears.has(thing)))
    and other.is_awake
    and not other.is_sulking
    and before.ledger.debt(asker, partner) < 2
    and (before.trust.level(Pair.between(asker, partner)) >= 10
      or not (other.fears.has(thing) or (wishes.of(partner) is some(own) and other.loves.has(own))))
}

// A head's wait ends when it gets its own wish, and otherwise grows by one.
pub spec fn counts_waits(before: Council, offers: [Thing], vote: Vote, after: Waits) -> Bool {
  every head: Head {
    after.of(head)
      == if grants_wish(before, offers, vote, head) { 0 } else { before.waits.of(head) + 1 }
  }
}

spec fn grants_wish(before: Council, offers: [Thing], vote: Vote, head: Head) -> Bool {
  vote.winner is not none and vote.winner == before.minds.of(head).wish(offers)
}

spec fn gives_way(before: Council, offers: [Thing], vote: Vote, head: Head, to: Head) -> Bool {
  vote.ballots.of(head) != before.minds.of(head).wish(offers)
    and vote.ballots.of(head) == vote.winner
    and grants_wish(before, offers, vote, to)
}

spec fn votes_for_a_fear(before: Council, vote: Vote, head: Head) -> Bool {
  vote.ballots.of(head) is some(thing) and before.minds.of(head).fears.has(thing)
}
