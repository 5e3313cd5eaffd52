// What a vote does to the heads' moods, and to their trust in each other.
import ./council { Council, Vote }
import ./deals { Deal, Terms }
import ./heads { Head, PerHead }
import ./mind { Mind }
import ./stomach { Stomach, Upset }
import ./things { Thing }
import ./trust { Pair, Trust }

pub type Effect =
  | dealt(Deal)
  | agreed  // All three wished for the thing, and like it.
  | outvoted(head: Head, winners: List<Head>, is_afraid: Bool)
  | cheered(Head)
  | upset(Upset)

pub table trust_earned(terms: Terms) -> Int {
  :gives_way => 2
  :repays    => 3
  :braves    => 4
}

pub fn Effect.trust_change(self, pair: Pair) -> Int {
  match self {
    :dealt(Deal { request, terms }) if pair.has(request.asker) and pair.has(request.partner) =>
      trust_earned(terms)
    :outvoted(head, winners, is_afraid)
      if pair.has(head) and winners.any(other => pair.has(other)) => if is_afraid { -2 } else { -1 }
    :agreed => 1
    :upset(_) => -1
    else => 0
  }
}

pub fn effects(minds: PerHead<Mind>, stomach: Stomach, vote: Vote) -> List<Effect> {
  claim every deal: Deal {
    result.has(:dealt(deal)) == (vote.winner is not none and vote.talks.deal == deal)
  }

  var found = List<Effect>()
  thing = vote.winner else return found
  if vote.talks.deal is some(deal) { found.push(:dealt(deal)) }
  if Head.all.all(
    head => vote.wishes.of(head) == thing and minds.of(head).feeling(thing).is_glad()
  ) {
    found.push(:agreed)
  }

  found.append(Head.all.filter_map(head => reaction(head, minds.of(head), vote, thing)))
  if stomach.upset_by(thing) is some(upset) { found.push(:upset(upset)) }
  found
}

// A head can't complain of what it slept through, or of what it voted for.
fn reaction(head: Head, mind: Mind, vote: Vote, thing: Thing) -> Effect? {
  if not mind.is_awake { return none }
  feeling = mind.feeling(thing)
  if feeling.is_glad() and mind.is_sulking { return :cheered(head) }
  if feeling.is_glad() or vote.ballots.of(head) == thing { return none }
  :outvoted(head, Head.all.filter(other => vote.ballots.of(other) == thing), feeling == :fears)
}

spec fn Effect.cures(self, head: Head, thing: Thing) -> Bool {
  self is :dealt(Deal { request, terms: :braves })
    and request.partner == head
    and request.thing == thing
}

// Each pair's trust moves by the sum of what happened, and stops at 0 and at 20.
pub spec fn moves_trust(before: Trust, happened: [Effect], after: Trust) -> Bool {
  every pair: Pair {
    after.level(pair)
      == max(0, min(20, before.level(pair) + happened.sum(effect => effect.trust_change(pair))))
  }
}

pub fn apply(edit council: Council, happened: [Effect]) {
  claim moves_trust(old council.trust, happened, council.trust)
  claim identical(council.ledger, old council.ledger) and council.waits == old council.waits
  claim every head: Head {
    council.minds.of(head).loves == old council.minds.of(head).loves and every thing: Thing {
      council.minds.of(head).fears.has(thing)
        == (old council.minds.of(head).fears.has(thing)
          and not happened.any(effect => effect.cures(head, thing)))
    }
  }

  for pair in Pair.all {
    council.trust.add(pair, happened.sum(effect => effect.trust_change(pair)))
  }

  for effect in happened {
    match effect {
      :dealt(Deal { request, terms: :braves }) =>
        council.minds.of(request.partner).get_over(request.thing)
      :outvoted(head, _, _) => council.minds.of(head).is_sulking = true
      :cheered(head) => council.minds.of(head).is_sulking = false
      else => {}
    }
  }
}
