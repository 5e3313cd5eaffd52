// One whole vote, from the wishes through the deals to the count.
import ./charter
import ./deals { Deal, Talks, Terms }
import ./heads { Head, PerHead, per_head }
import ./ledger { Favor, Ledger }
import ./mind { Mind }
import ./tally { Ballots, Waits }
import ./things { Thing }
import ./trust { Trust }

pub data Council {
  minds: PerHead<Mind>,
  waits: Waits = PerHead { lion: 0, goat: 0, snake: 0 },
  ledger: Ledger = Ledger(),
  trust: Trust = Trust(),
}

pub data Vote { wishes: Ballots, talks: Talks, ballots: Ballots, winner: Thing? }

pub fn Council.decide(edit self, offers: [Thing]) -> Vote {
  claim charter.obeys_the_awake(old self, offers, result)
  claim charter.keeps_the_deal(old self, offers, result)
  claim charter.keeps_the_books(old @ledger, result.talks.deal, @ledger)
  claim charter.earns_every_favor(old self, offers, result, @ledger)
  claim charter.pays_for_fear(old self, result, @ledger)
  claim charter.pays_for_giving_way(old self, offers, result, @ledger)
  claim charter.cheats_nobody(old self, offers, result, @ledger)
  claim charter.counts_waits(old self, offers, result, @waits)

  wishes = per_head(head => @minds.of(head).wish(offers))
  talks = deals.negotiate(deals.requests(@minds, wishes, @waits, @ledger), @minds, @ledger, @trust)

  var ballots = wishes
  if talks.deal is some(Deal { request, terms }) {
    ballots.of(request.partner) = request.thing
    record(edit @ledger, request.asker, request.partner, request.thing, terms)
  }

  winner = tally.winner(ballots, @waits)
  @waits = per_head(head => {
    if winner is not none and winner == wishes.of(head) { 0 } else { @waits.of(head) + 1 }
  })

  Vote { wishes, talks, ballots, winner }
}

fn record(edit ledger: Ledger, asker: Head, partner: Head, thing: Thing, terms: Terms) {
  proved require terms != :repays or ledger.debt(partner, asker) > 0
  spec granted = match terms {
    :repays => 0
    :gives_way => 1
    :braves => 2
  }

  spec repaid = if terms == :repays { 1 } else { 0 }
  claim every head: Head {
    ledger.due_to(head) - old ledger.due_to(head)
      == if head == partner { granted } else if head == asker { -repaid } else { 0 }
  }

  claim every head: Head {
    ledger.owed_by(head) - old ledger.owed_by(head)
      == if head == asker { granted } else if head == partner { -repaid } else { 0 }
  }

  favor = Favor { debtor: asker, creditor: partner, thing }
  match terms {
    :repays => ledger.settle(partner, asker)
    :gives_way => ledger.grant(favor)
    :braves => {
      ledger.grant(favor)
      ledger.grant(favor)
    }
  }
}
