// A chimera's life so far. Only the keeper's choices are saved, and the rest is replayed from them,
// so not even a save that was edited by hand can hold a pet that broke the rules.
import json { Json }
import ./aftermath { Effect }
import ./council { Vote }
import ./heads { Head }
import ./legacy { Legacy }
import ./pet { Outcome, Pet, is_inborn_fear }
import ./things { Thing }

// `offers` has what was set out for each vote. A released chimera is never shown, and is saved only
// so that its descendants can be replayed.
pub data History {
  name: Text,
  seed: Int,
  offers: List<List<Thing>> = [],
  is_heir: Bool = false,
  is_released: Bool = false,
}

pub History is Json { omits_defaults = true }

// One vote. The page can't show one that broke the charter, since none can be made.
pub type Episode {
  pub readonly before: Pet,
  pub readonly offers: List<Thing>,
  pub readonly vote: Vote,
  pub readonly effects: List<Effect>,
  pub readonly after: Pet,
}
  claim @after.follows(@before, @offers, @vote)
  claim aftermath.moves_trust(@before.council.trust, @effects, @after.council.trust)

pub fn Episode.new(before: Pet, offers: [Thing]) -> Episode {
  require not before.is_grown()
  claim result.before == before and result.offers == offers

  var after = before
  Outcome { vote, effects } = after.tempt(offers)
  Episode { before, offers, vote, effects, after }
}

// `legacy` is what an heir was born with.
pub type Life {
  pub readonly name: Text,
  pub readonly legacy: Legacy?,
  pub readonly pet: Pet,
  pub readonly episodes: List<Episode>,
  pub readonly is_released: Bool,
}
  // The votes lead from a newborn to the pet as it is, and nothing changes between them.
  claim pet_before(0, @episodes, @pet).is_newborn(@legacy)
  claim every i, episode in @episodes { episode.after == pet_before(i + 1, @episodes, @pet) }
  claim every episode in @episodes { episode.before.can_be_offered(episode.offers) }
  claim @pet.turn == @episodes.size
  // It all follows from the seed, the legacy and the offers.
  claim pet_before(0, @episodes, @pet) == Pet(@pet.seed, legacy: @legacy)
  claim every episode in @episodes { episode == Episode(episode.before, episode.offers) }
  // A fear that a head was born with is gone only if it once voted for the thing, and was paid.
  claim every head: Head {
    every thing: Thing {
      if is_inborn_fear(@legacy, head, thing) and not @pet.mind(head).fears.has(thing) {
        any episode in @episodes { episode.paid_for(head, thing) }
      }
    }
  }

spec fn pet_before(turn: Int, episodes: [Episode], latest: Pet) -> Pet {
  if 0 <= turn < episodes.size { episodes[turn].before } else { latest }
}

spec fn Episode.paid_for(self, head: Head, thing: Thing) -> Bool {
  @vote.ballots.of(head) == thing
    and @after.council.ledger.due_to(head) > @before.council.ledger.due_to(head)
}

fn Life.new(name: Str, seed: Int, legacy: Legacy?, is_released: Bool) -> Life {
  claim result.pet.seed == seed and result.episodes.is_empty()
  claim result.name == name and result.legacy == legacy and result.is_released == is_released

  pet = Pet(seed, legacy: legacy)
  prove pet == Pet(pet.seed, legacy: legacy)
  Life { name, legacy, pet, episodes: [], is_released }
}

pub fn Life.is_in_album(self) -> Bool { @pet.is_grown() and not @is_released }

fn Life.add(edit self, offers: [Thing]) {
  proved require @pet.can_be_offered(offers)
  claim @episodes == old @episodes + [Episode(old @pet, offers)] and @pet.seed == old @pet.seed
  claim @name == old @name and @legacy == old @legacy and @is_released == old @is_released

  episode = Episode(@pet, offers)
  prove every head: Head {
    every thing: Thing {
      if @pet.mind(head).fears.has(thing) and not episode.after.mind(head).fears.has(thing) {
        episode.paid_for(head, thing)
      }
    }
  }

  @pet = episode.after
  @episodes.push(episode)
}

// This stops at the first offer that couldn't have been made.
pub fn History.replay(self, legacy: Legacy? = none) -> Life {
  spec held = result.episodes.size
  claim result.name == @name and result.pet.seed == @seed and result.legacy == legacy
  claim result.is_released == @is_released
  claim held <= @offers.size
    and every i, episode in result.episodes { episode.offers == @offers[i] }
  claim held == @offers.size
    or (result.pet.can_be_offered(@offers[held]) returns _
      and not result.pet.can_be_offered(@offers[held]))

  var life = Life(@name, @seed, legacy, @is_released)
  for turn, offers in @offers {
    invariant life.episodes.size == turn and life.pet.seed == @seed
    invariant life.name == @name and life.legacy == legacy and life.is_released == @is_released
    invariant every i, episode in life.episodes { episode.offers == @offers[i] }

    if not life.pet.can_be_offered(offers) { break }
    life.add(offers)
  }

  life
}

// They differ only in whether they've been released, if at all.
pub spec fn Life.is_same_week(self, other: Life) -> Bool {
  @name == other.name
    and @legacy == other.legacy
    and @pet == other.pet
    and @episodes == other.episodes
}

// If `b` replays a history that begins with all of `a`'s votes, then it holds them as `a` did.
pub proof fn replays_again(a: Life, history: History, b: Life) {
  require history.replay(legacy: b.legacy) returns _
  require b == history.replay(legacy: b.legacy) and b.legacy == a.legacy
  require history.name == a.name and history.seed == a.pet.seed
  require a.episodes.size <= history.offers.size
  require every i, episode in a.episodes { episode.offers == history.offers[i] }
  claim if history.offers.size == a.episodes.size { b.is_same_week(a) }
  claim if history.offers.size == a.episodes.size + 1
      and a.pet.can_be_offered(history.offers[a.episodes.size]) {
    b.episodes == a.episodes + [Episode(a.pet, history.offers[a.episodes.size])]
  }

  same_offers_same_votes(a, b, a.episodes.size)
}

spec fn begin_alike(a: Life, b: Life, votes: Int) -> Bool {
  0 <= votes <= min(a.episodes.size, b.episodes.size)
    and a.episodes[..votes] == b.episodes[..votes]
    and pet_before(votes, a.episodes, a.pet) == pet_before(votes, b.episodes, b.pet)
}

proof fn same_offers_same_votes(a: Life, b: Life, votes: Int) {
  require a.pet.seed == b.pet.seed and a.legacy == b.legacy and 0 <= votes <= a.episodes.size
  require every i in 0..min(votes, b.episodes.size) { a.episodes[i].offers == b.episodes[i].offers }
  require b.episodes.size >= votes
    or (b.pet.can_be_offered(a.episodes[b.episodes.size].offers) returns _
      and not b.pet.can_be_offered(a.episodes[b.episodes.size].offers))
  claim begin_alike(a, b, votes)

  if votes > 0 { same_offers_same_votes(a, b, votes - 1) }
}

test "a replay stops at an offer that couldn't have been made" {
  breakfast = Pet(1).basket()[..2].list()
  expect History { name: "Kit", seed: 1, offers: [breakfast] }.replay().pet.turn == 1
  expect History { name: "Kit", seed: 1, offers: [[:yarn, :drum], breakfast] }.replay().pet.turn
    == 0
}
