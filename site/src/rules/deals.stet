// How a head that's about to lose a vote tries to win over another.
import ./heads { Head, PerHead }
import ./ledger { Ledger }
import ./mind { Mind }
import ./tally { Ballots, Waits }
import ./things { Thing }
import ./trust { Pair, Trust }

// No head will give way to one that already owes it this many favors.
pub const credit_limit = 2

pub type Terms =
  | repays     // The partner owed the asker a favor, which is called in.
  | gives_way  // The partner earns a favor.
  | braves     // The partner fears the thing, and earns two.

pub type Excuse = afraid | sulking | owed_too_much | smitten

// The asker wants the partner to vote for the thing, which may mean giving up one that it loves.
pub data Request { asker: Head, partner: Head, thing: Thing, costs_a_love: Bool = false }
  where asker != partner

pub data Deal { request: Request, terms: Terms }
pub data Refusal { request: Request, excuse: Excuse }

// Any deal makes a majority, so there's never a second.
pub data Talks { refusals: List<Refusal> = [], deal: Deal? = none }

// Returns what each head that stands to lose would ask, in the order of speaking. Old favors are
// called in before any new one is offered, and otherwise the head that has waited longest is first.
pub fn requests(
  minds: PerHead<Mind>,
  wishes: Ballots,
  waits: Waits,
  ledger: Ledger,
) -> List<Request> {
  claim every request in result {
    tally.winner(wishes, waits) is some(leader)
      and request_from(request.asker, request.partner, minds, wishes, leader, ledger) == request
  }

  claim every asker: Head {
    every partner: Head {
      if asker != partner
          and tally.winner(wishes, waits) is some(leader)
          and request_from(asker, partner, minds, wishes, leader, ledger) is some(request) {
        result.has(request)
      }
    }
  }

  claim every request in result {
    if is_binding(request, minds.of(request.partner), ledger) {
      is_binding(result[0], minds.of(result[0].partner), ledger)
    }
  }

  leader = tally.winner(wishes, waits) else return []
  asked = approaches(waits)
    .filter_map(((asker, partner)) => request_from(asker, partner, minds, wishes, leader, ledger))
  demands = asked.filter(request => is_binding(request, minds.of(request.partner), ledger))
  pleas = asked.filter(request => not is_binding(request, minds.of(request.partner), ledger))
  demands + pleas
}

// Each head, in the order for ties, with each of the others.
fn approaches(waits: Waits) -> List<(Head, Head)> {
  claim every asker: Head {
    every partner: Head { result.has((asker, partner)) == (asker != partner) }
  }

  tally.queue(waits).flat_map(asker => asker.others().map(partner => (asker, partner)))
}

fn request_from(
  asker: Head,
  partner: Head,
  minds: PerHead<Mind>,
  wishes: Ballots,
  leader: Thing,
  ledger: Ledger,
) -> Request? {
  require asker != partner
  claim if result is some(request) { request.asker == asker and request.partner == partner }

  mind = minds.of(asker)
  thing = try wishes.of(asker)
  if not mind.prefers(thing, leader) or not minds.of(partner).is_awake { return none }

  // A head spends a favor on anything that it prefers, but only offers one when it must. A debtor
  // that fears the thing may still answer by naming its price.
  is_desperate = mind.feeling(thing) == :loves or mind.feeling(leader) == :fears
  if not is_desperate and ledger.debt(partner, asker) == 0 { return none }
  costs_a_love = wishes.of(partner) is some(own) and minds.of(partner).feeling(own) == :loves
  Request { asker, partner, thing, costs_a_love }
}

// A debt binds even a sulking head, but it never buys a vote for something that's feared.
fn is_binding(request: Request, mind: Mind, ledger: Ledger) -> Bool {
  ledger.debt(request.partner, request.asker) > 0 and mind.feeling(request.thing) != :fears
}

type Answer = yes(Terms) | no(Excuse)

fn answer(request: Request, mind: Mind, ledger: Ledger, trust: Trust) -> Answer {
  Request { asker, partner, thing, costs_a_love } = request
  is_afraid = mind.feeling(thing) == :fears
  are_friends = trust.are_friends(Pair.between(asker, partner))

  if is_binding(request, mind, ledger) { return :yes(:repays) }
  if is_afraid and not are_friends { return :no(:afraid) }
  if mind.is_sulking { return :no(:sulking) }
  if ledger.debt(asker, partner) >= credit_limit { return :no(:owed_too_much) }
  if costs_a_love and not are_friends { return :no(:smitten) }
  :yes(if is_afraid { :braves } else { :gives_way })
}

// Puts the requests in the order given, until one is granted.
pub fn negotiate(asked: [Request], minds: PerHead<Mind>, ledger: Ledger, trust: Trust) -> Talks {
  claim if result.deal is some(Deal { request, terms }) {
    asked.has(request)
      and (terms == :braves) == minds.of(request.partner).fears.has(request.thing)
      and (terms != :repays or ledger.debt(request.partner, request.asker) > 0)
  }

  claim match result.deal {
    some(Deal { request, terms }) =>
      answer(request, minds.of(request.partner), ledger, trust) == :yes(terms)
    none => every request in asked {
      answer(request, minds.of(request.partner), ledger, trust) is :no(_)
    }
  }

  claim if asked.first() is some(request)
      and is_binding(request, minds.of(request.partner), ledger) {
    result.deal == Deal { request, terms: :repays }
  }

  var refusals = List<Refusal>()
  for request in asked {
    match answer(request, minds.of(request.partner), ledger, trust) {
      :yes(terms) => return Talks { refusals, deal: Deal { request, terms } }
      :no(excuse) => refusals.push(Refusal { request, excuse })
    }
  }

  Talks { refusals }
}
