// Counting the votes.
import ./heads { Head, PerHead }
import ./things { Thing }

// A head that's asleep, or that fears everything on offer, has no ballot.
pub type Ballots = PerHead<Thing?>

// How many votes have gone by since each head last got its wish.
pub type Waits = PerHead<Int>

pub fn votes_for(ballots: Ballots, thing: Thing) -> Int {
  claim result == [ballots.lion, ballots.goat, ballots.snake].count(ballot => ballot == thing)

  Head.all.count(head => ballots.of(head) == thing)
}

// The order in which heads win ties. Of two that have waited equally long, the elder goes first.
pub fn queue(waits: Waits) -> [Head; 3] {
  claim every head: Head { result.has(head) }
  claim goes_before(waits, result[0], result[1]) and goes_before(waits, result[1], result[2])

  var order: [Head; 3] = [:lion, :goat, :snake]
  if waits.of(order[1]) > waits.of(order[0]) { order.swap(0, 1) }
  if waits.of(order[2]) > waits.of(order[1]) { order.swap(1, 2) }
  if waits.of(order[1]) > waits.of(order[0]) { order.swap(0, 1) }
  order
}

spec fn goes_before(waits: Waits, a: Head, b: Head) -> Bool {
  waits.of(a) > waits.of(b) or (waits.of(a) == waits.of(b) and Int(a) < Int(b))
}

// The brief's rule. The winner has a vote, and nothing has more. Of all the heads that voted for
// something with as many, one of its voters has waited longest, or as long and hatched earlier.
pub spec fn is_fair_winner(ballots: Ballots, waits: Waits, thing: Thing) -> Bool {
  (every rival: Thing { votes_for(ballots, rival) <= votes_for(ballots, thing) })
    and any backer: Head {
      ballots.of(backer) == thing and every other: Head {
        if ballots.of(other) is some(rival)
            and votes_for(ballots, rival) == votes_for(ballots, thing) {
          other == backer or goes_before(waits, backer, other)
        }
      }
    }
}

// The rule leaves the count no choice.
pub proof fn one_winner_is_fair(ballots: Ballots, waits: Waits, a: Thing, b: Thing) {
  require is_fair_winner(ballots, waits, a) and is_fair_winner(ballots, waits, b)
  claim a == b
}

pub fn winner(ballots: Ballots, waits: Waits) -> Thing? {
  claim (result is none) == every head: Head { ballots.of(head) is none }
  claim if result is some(thing) { is_fair_winner(ballots, waits, thing) }

  if majority(ballots) is some(thing) { return thing }
  ballots.of(try first_voter(ballots, waits))
}

spec fn is_tied(ballots: Ballots) -> Bool {
  any a: Head {
    any b: Head {
      ballots.of(a) is some(one)
        and ballots.of(b) is some(other)
        and one != other
        and votes_for(ballots, one) == votes_for(ballots, other)
    }
  }
}

// The head whose wait settled the vote, if it was tied.
pub fn tie_breaker(ballots: Ballots, waits: Waits) -> Head? {
  claim (result is not none) == is_tied(ballots)
  claim if result is some(head) {
    ballots.of(head) is some(thing) and is_fair_winner(ballots, waits, thing)
  }

  voters = Head.all.count(head => ballots.of(head) is not none)
  if voters < 2 or majority(ballots) is not none { return none }
  first_voter(ballots, waits)
}

fn majority(ballots: Ballots) -> Thing? {
  if ballots.goat is not none and ballots.goat == ballots.snake { return ballots.goat }
  if ballots.lion == ballots.goat or ballots.lion == ballots.snake { ballots.lion } else { none }
}

fn first_voter(ballots: Ballots, waits: Waits) -> Head? {
  queue(waits).first_where(head => ballots.of(head) is not none)
}
