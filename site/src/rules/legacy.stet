// What an adult leaves to its heir.
import ./heads { Head, PerHead, per_head }
import ./ledger { Favor, Ledger }
import ./life { Episode, Life }
import ./things { Thing }
import ./trust { Pair, Trust }

// `fears` has all that each head is born with, including its new one.
pub type Legacy {
  pub readonly parent: Text,
  pub readonly fears: PerHead<List<Thing>>,
  pub readonly new_fears: PerHead<Thing?>,
  pub readonly ledger: Ledger,
  pub readonly trust: Trust,
}

pub fn Legacy.new(parent: Life) -> Legacy {
  spec before = parent.pet.council.ledger
  spec after = result.ledger
  claim result.parent == parent.name
  claim every head: Head {
    every thing: Thing {
      result.fears.of(head).has(thing)
        == (parent.pet.mind(head).fears.has(thing) or result.new_fears.of(head) == thing)
    }
  }

  claim every head: Head {
    is_new_fear(result.new_fears.of(head), head, parent.episodes)
  }

  // Each favor is in its place, and is named for the parent unless it already had an ancestor.
  claim after.favors.size == before.favors.size and every i, favor in before.favors {
    after.favors[i] == Favor { ..favor, ancestor: after.favors[i].ancestor }
      and after.favors[i].ancestor
        == if favor.ancestor is none { some(parent.name) } else { favor.ancestor }
  }

  // No head gains or loses by a hatching.
  claim every debtor: Head {
    every creditor: Head {
      after.debt(debtor, creditor) == before.debt(debtor, creditor)
    }
  }

  claim every pair: Pair {
    20 - parent.pet.council.trust.level(pair) - 2 * result.trust.level(pair) is 0 | 1
  }

  new_fears = per_head(head => new_fear(head, parent.episodes))
  Legacy {
    parent: parent.name,
    fears: per_head(head => all_fears(parent.pet.mind(head).fears, new_fears.of(head))),
    new_fears,
    ledger: parent.pet.council.ledger.passed_down(parent.name),
    trust: parent.pet.council.trust.rebelled(),
  }
}

// A release doesn't change what an adult leaves to its heir.
pub proof fn same_week_same_legacy(a: Life, b: Life) {
  require a.is_same_week(b) and Legacy(a) returns _ and Legacy(b) returns _
  claim Legacy(a) == Legacy(b)
}

// The head was awake, and voted against this thing, which it disliked but didn't fear, and lost.
spec fn suffers(head: Head, thing: Thing, episode: Episode) -> Bool {
  episode.vote.winner == thing
    and episode.before.mind(head).is_awake
    and episode.vote.ballots.of(head) != thing
    and episode.before.mind(head).feeling(thing) == :dislikes
}

spec fn sufferings(head: Head, thing: Thing, week: [Episode]) -> Int {
  week.count(episode => suffers(head, thing, episode))
}

// It was suffered at least twice, nothing was suffered more often, and nothing as often came after.
spec fn is_new_fear(fear: Thing?, head: Head, week: [Episode]) -> Bool {
  thing = fear else return every other: Thing { sufferings(head, other, week) < 2 }
  most = sufferings(head, thing, week)
  most >= 2
    and (every other: Thing { sufferings(head, other, week) <= most })
    and any i, episode in week {
      suffers(head, thing, episode) and every later in i + 1..week.size {
        every other: Thing {
          if suffers(head, other, week[later]) { sufferings(head, other, week) < most }
        }
      }
    }
}

// The disliked thing that the head was outvoted into, if there was one.
fn ordeal(episode: Episode, head: Head) -> Thing? {
  claim every thing: Thing { (result == thing) == suffers(head, thing, episode) }

  thing = try episode.vote.winner
  mind = episode.before.mind(head)
  if not mind.is_awake or episode.vote.ballots.of(head) == thing { return none }
  if mind.feeling(thing) == :dislikes { thing } else { none }
}

const fewest_ordeals = 2

fn new_fear(head: Head, week: [Episode]) -> Thing? {
  claim is_new_fear(result, head, week)

  ordeals = week.map(episode => ordeal(episode, head))
  prove every thing: Thing { times(thing, ordeals) == sufferings(head, thing, week) }
  worst(ordeals)
}

// There's an item for each vote.
fn worst(ordeals: [Thing?]) -> Thing? {
  most = try Thing.all.map(thing => times(thing, ordeals)).max()
  if most < fewest_ordeals { return none }
  ordeals[
    try ordeals.find_last_where(item => item is some(thing) and times(thing, ordeals) == most)
  ]
}

fn times(thing: Thing, ordeals: [Thing?]) -> Int { ordeals.count(other => other == thing) }

fn all_fears(kept: [Thing], gained: Thing?) -> List<Thing> {
  claim every thing: Thing { result.has(thing) == (kept.has(thing) or gained == thing) }

  Thing.all.filter(thing => kept.has(thing) or gained == thing)
}
