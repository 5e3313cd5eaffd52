// The hint, which is shown while the keeper chooses. It has a tip until two things are set out, and
// then tells who will ask for a deal, but not the answer.
import ../rules/deals { Deal, Request }
import ../rules/heads { Head, per_head }
import ../rules/life { Episode }
import ../rules/pet { Pet, fewest_offers }
import ../rules/tally
import ../rules/things { Thing }

pub fn about(pet: Pet, offers: [Thing]) -> Text {
  if offers.is_empty() { return "Pick two or three things to set out. {tip(pet)}" }
  if offers.size < fewest_offers { return "Pick at least one more. {tip(pet)}" }

  council = pet.council
  wishes = per_head(head => pet.mind(head).wish(offers))
  leader = tally.winner(wishes, council.waits) else return "Nobody will vote for any of this."
  asked = deals.requests(council.minds, wishes, council.waits, council.ledger)
  lead = if tally.tie_breaker(wishes, council.waits) is none {
    "is ahead"
  } else {
    "would win the tie"
  }

  "So far {leader.noun()} {lead}. {prospect(asked)}"
}

// Some head is winning, so at most two want a deal. The second may never ask, since a deal ends the
// talks.
fn prospect(asked: [Request]) -> Text {
  askers = asked.map(request => request.asker)
  first = askers.first() else return "Nobody will ask for a deal."
  promise = "{first.title} will ask for a deal"
  second = askers.first_where(head => head != first) else return "{promise}."
  "{promise}, and then {second.title} if {first.title} gets none."
}

fn tip(pet: Pet) -> Text {
  // By bedtime, it would be too late for the cards to warn of this.
  if pet.occasion() == :supper and pet.stomach.contents.is_empty() {
    return "The stomach is empty, and the night will burn {Thing.haystack.portions} portions."
  }

  awake = Head.all.filter(head => pet.mind(head).is_awake)
  if awake is [only] {
    return "Only {only.title} is awake, so there's nobody to argue."
  }

  if favor_to_call_in(pet) is some(request) {
    return "There's a way to leave {request.asker.title} losing, so that it calls in a favor from {request.partner.title} and builds trust."
  }

  if awake.first_where(head => pet.mind(head).is_sulking) is some(head) {
    return "{head.title} won't give way until it gets something it likes."
  }

  "Deals build trust, and a head asks for one when something it loves is losing."
}

// A debt isn't enough, since the creditor may never be losing, or the debtor may fear its wish.
fn favor_to_call_in(pet: Pet) -> Request? {
  for offers in pet.arrangements() {
    if Episode(pet, offers).vote.talks.deal is some(Deal { request, terms: :repays }) {
      return request
    }
  }

  none
}
