// One whole vote, from the wishes through the deals to the count.
import ./charter
import ./deals { Deal, Talks }
import ./heads { Head, PerHead, per_head }
import ./ledger { Favor, Ledger }
import ./mind { Mind }
import ./tally { Ballots, Waits }
import ./things { Thing }
import ./trust { Trust }

pub data Council {
  minds: PerHead<Mind>,
  waits: Waits = PerHead { lion: 0, goat: 0, snake: 0 },
  ledger: Ledger = Ledger(),
  trust: Trust = Trust(),
}

pub data Vote { wishes: Ballots, talks: Talks, ballots: Ballots, winner: Thing? }

pub fn Council.decide(edit self, offers: [Thing]) -> Vote {
  claim charter.obeys_the_awake(old self, offers, result)
  claim charter.keeps_the_deal(old self, offers, result)
  claim charter.keeps_the_books(old @ledger, result.talks.deal, @ledger)
  claim charter.earns_every_favor(old self, offers, result, @ledger)
  claim charter.pays_for_fear(old self, result, @ledger)
  claim charter.pays_for_giving_way(old self, offers, result, @ledger)
  claim charter.cheats_nobody(old self, offers, result, @ledger)
  claim charter.honors_favors(old self, result.wishes, result.talks.deal)
  claim charter.deals_when_willing(old self, result.wishes, result.talks.deal)
  claim charter.counts_waits(old self, offers, result, @waits)
  claim identical(@minds, old @minds) and identical(@trust, old @trust)

  wishes = per_head(head => @minds.of(head).wish(offers))
  talks = @talk(wishes)

  var ballots = wishes
  if talks.deal is some(deal) {
    ballots.of(deal.request.partner) = deal.request.thing
    record(edit @ledger, deal)
  }

  winner = tally.winner(ballots, @waits)
  @waits = per_head(head => {
    if winner is not none and winner == wishes.of(head) { 0 } else { @waits.of(head) + 1 }
  })

  Vote { wishes, talks, ballots, winner }
}

fn Council.talk(self, wishes: Ballots) -> Talks {
  proved require every head: Head {
    if wishes.of(head) is some(thing) { not @minds.of(head).fears.has(thing) }
  }

  claim charter.honors_favors(self, wishes, result.deal)
  claim charter.deals_when_willing(self, wishes, result.deal)
  claim if result.deal is some(Deal { request, terms }) {
    wishes.of(request.asker) == request.thing
      and wishes.of(request.partner) != request.thing
      and @minds.of(request.partner).is_awake
      and (terms == :braves) == @minds.of(request.partner).fears.has(request.thing)
      and (terms != :repays or @ledger.debt(request.partner, request.asker) > 0)
  }

  deals.negotiate(deals.requests(@minds, wishes, @waits, @ledger), @minds, @ledger, @trust)
}

fn record(edit ledger: Ledger, deal: Deal) {
  spec asker = deal.request.asker
  spec partner = deal.request.partner
  proved require deal.terms != :repays or ledger.debt(partner, asker) > 0
  claim charter.keeps_the_books(old ledger, deal, ledger)
  spec granted = match deal.terms {
    :repays => 0
    :gives_way => 1
    :braves => 2
  }

  spec repaid = if deal.terms == :repays { 1 } else { 0 }
  claim every head: Head {
    ledger.due_to(head) - old ledger.due_to(head)
      == if head == partner { granted } else if head == asker { -repaid } else { 0 }
  }

  claim every head: Head {
    ledger.owed_by(head) - old ledger.owed_by(head)
      == if head == asker { granted } else if head == partner { -repaid } else { 0 }
  }

  claim every a: Head {
    every b: Head {
      ledger.debt(a, b) - old ledger.debt(a, b)
        == if (a, b) == (asker, partner) {
          granted
        } else if (b, a) == (asker, partner) {
          -repaid
        } else {
          0
        }
    }
  }

  Deal { request, terms } = deal
  favor = Favor { debtor: request.asker, creditor: request.partner, thing: request.thing }
  match terms {
    :repays => ledger.settle(request.partner, request.asker)
    :gives_way => ledger.grant(favor)
    :braves => {
      ledger.grant(favor)
      ledger.grant(favor)
    }
  }
}
