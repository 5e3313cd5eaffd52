// A whole chimera: the heads that decide, and the body that obeys.
import ./aftermath { Effect }
import ./calendar { Occasion, Turn }
import ./charter
import ./council { Council, Vote }
import ./fate { Fate }
import ./heads { Head, per_head }
import ./legacy { Legacy }
import ./luck
import ./mind { Mind }
import ./stomach { Stomach }
import ./things { Thing }

// Other files can't write these fields, so `tempt` is the only way in which a pet changes.
pub type Pet {
  pub readonly seed: Int,
  pub readonly turn: Turn,
  pub readonly council: Council,
  pub readonly stomach: Stomach,
}

// Nobody has waited yet, and each head is awake. A wild chimera has no debts, and just the fears
// that Thing lists. An heir has just the favors, the trust and the fears that it was left.
pub spec fn Pet.is_newborn(self, legacy: Legacy?) -> Bool {
  @turn == 0
    and match legacy {
      some(left) => @council.ledger == left.ledger and @council.trust == left.trust
      none => @council.ledger.favors.is_empty()
    }
    and every head: Head {
      @council.waits.of(head) == 0 and @mind(head).is_awake and every thing: Thing {
        @mind(head).fears.has(thing) == is_inborn_fear(legacy, head, thing)
      }
    }
}

pub spec fn is_inborn_fear(legacy: Legacy?, head: Head, thing: Thing) -> Bool {
  if legacy is some(left) { left.fears.of(head).has(thing) } else { thing.feared_by == head }
}

// An egg with no legacy is a wild one.
pub fn Pet.new(seed: Int, legacy: Legacy? = none) -> Pet {
  claim result.is_newborn(legacy) and result.seed == seed

  // Whatever a head doesn't fear, it feels about as a wild one would, or likes if that one fears
  // it.
  claim every head: Head {
    every thing: Thing {
      wild = luck.inborn_mind(seed, head).feeling(thing)
      result.mind(head).fears.has(thing)
        or result.mind(head).feeling(thing) == if wild == :fears { :likes } else { wild }
    }
  }

  minds = per_head(head => luck.inborn_mind(seed, head))
  council = match legacy {
    some(left) => Council {
      minds: per_head(head => minds.of(head).with_fears(left.fears.of(head))),
      ledger: left.ledger,
      trust: left.trust,
    }
    none => Council { minds }
  }

  Pet { seed, turn: 0, council, stomach: Stomach() }
}

pub fn Pet.is_grown(self) -> Bool { @turn == calendar.turns }
pub fn Pet.occasion(self) -> Occasion { calendar.occasion(@turn) }
pub fn Pet.basket(self) -> List<Thing> { luck.basket(@seed, @turn) }
pub fn Pet.mind(self, head: Head) -> read Mind { @council.minds.of(head) }

// The kind of adult that it is, once it's grown.
pub fn Pet.fate(self) -> Fate { fate.of(@council.trust) }

pub const fewest_offers = 2
pub const most_offers = 3

pub fn Pet.can_be_offered(self, offers: [Thing]) -> Bool {
  not @is_grown()
    and fewest_offers <= offers.size <= most_offers
    and @basket().count(thing => offers.has(thing)) == offers.size
}

// Every way to set out two or three things from the basket. Their order can change a wish.
pub fn Pet.arrangements(self) -> List<List<Thing>> {
  basket = @basket()
  var found = List<List<Thing>>()
  for first in basket {
    for second in basket.filter(thing => thing != first) {
      found.push([first, second])
      for third in basket.filter(thing => thing != first and thing != second) {
        found.push([first, second, third])
      }
    }
  }

  found
}

pub data Outcome { vote: Vote, effects: List<Effect> }

// Whether this is what `before` may become by the vote. The body does what won, and nothing else.
pub spec fn Pet.follows(self, before: Pet, offers: [Thing], vote: Vote) -> Bool {
  charter.is_kept(before.council, offers, vote, @council)
    and @seed == before.seed
    and @turn == before.turn + 1
    and match vote.winner {
      some(thing) => @stomach.has_undergone(thing, before.stomach)
      none => identical(@stomach, before.stomach)
    }
}

pub fn Pet.tempt(edit self, offers: [Thing]) -> Outcome {
  require not @is_grown()
  claim @follows(old self, offers, result.vote)
  claim aftermath.moves_trust(old @council.trust, result.effects, @council.trust)

  vote = @council.decide(offers)
  effects = aftermath.effects(@council.minds, @stomach, vote)
  aftermath.apply(edit @council, effects)
  if vote.winner is some(thing) { @stomach.undergo(thing) }

  @turn += 1
  @council.minds = per_head(head => @wake_or_doze(head))
  Outcome { vote, effects }
}

// A head that goes to bed sulking sleeps through breakfast, and gets up in a better mood.
fn Pet.wake_or_doze(self, head: Head) -> Mind {
  mind = @mind(head)
  is_awake = if @occasion() == :breakfast {
    not mind.is_sulking
  } else {
    luck.napper(@seed, @turn) != head
  }

  has_slept_it_off = @occasion() == :playtime and not mind.is_awake
  Mind { ..mind, is_awake, is_sulking: mind.is_sulking and not has_slept_it_off }
}
