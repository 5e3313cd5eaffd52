// What an adult leaves to its heir.
import ./heads { Head, PerHead, per_head }
import ./ledger { Ledger }
import ./life { Episode, Life }
import ./things { Thing }
import ./trust { Trust }

// `fears` has all that each head is born with, including its new one.
pub type Legacy {
  pub readonly parent: Text,
  pub readonly fears: PerHead<List<Thing>>,
  pub readonly new_fears: PerHead<Thing?>,
  pub readonly ledger: Ledger,
  pub readonly trust: Trust,
}

pub fn Legacy.new(parent: Life) -> Legacy {
  new_fears =
    per_head(head => new_fear(parent.episodes.filter_map(episode => ordeal(episode, head))))
  Legacy {
    parent: parent.name,
    fears: per_head(head => {
      Thing.all.filter(
        thing => parent.pet.mind(head).fears.has(thing) or new_fears.of(head) == thing
      )
    }),
    new_fears,
    ledger: parent.pet.council.ledger.passed_down(parent.name),
    trust: parent.pet.council.trust.rebelled(),
  }
}

// The disliked thing that the head was outvoted into, if there was one.
fn ordeal(episode: Episode, head: Head) -> Thing? {
  thing = try episode.vote.winner
  mind = episode.before.mind(head)
  if not mind.is_awake or episode.vote.ballots.of(head) == thing { return none }
  if mind.feeling(thing) == :dislikes { thing } else { none }
}

const fewest_ordeals = 2

fn new_fear(ordeals: [Thing]) -> Thing? {
  most = try ordeals.map(thing => times(thing, ordeals)).max()
  if most < fewest_ordeals { return none }
  ordeals.last_where(thing => times(thing, ordeals) == most)
}

fn times(thing: Thing, ordeals: [Thing]) -> Int { ordeals.count(other => other == thing) }
