// A chimera's life so far. Only the keeper's choices are saved, and the rest is replayed from them,
// so not even a save that was edited by hand can hold a pet that broke the rules.
import json { Json }
import ./aftermath { Effect }
import ./council { Vote }
import ./pet { Outcome, Pet }
import ./things { Thing }

// `offers` has what was set out for each vote.
pub data History is Json { name: Text, seed: Int, offers: List<List<Thing>> = [] }

pub data Episode { before: Pet, offers: List<Thing>, vote: Vote, effects: List<Effect>, after: Pet }

pub fn Episode.new(before: Pet, offers: [Thing]) -> Episode {
  require not before.is_grown()

  var after = before
  Outcome { vote, effects } = after.tempt(offers)
  Episode { before, offers, vote, effects, after }
}

pub data Life { pet: Pet, episodes: List<Episode> = [] }

// This stops at the first offer that couldn't have been made.
pub fn History.replay(self) -> Life {
  var life = Life { pet: Pet(@seed) }
  for offers in @offers {
    if not life.pet.can_be_offered(offers) { break }
    episode = Episode(life.pet, offers)
    life.pet = episode.after
    life.episodes.push(episode)
  }

  life
}

test "a replay stops at an offer that couldn't have been made" {
  breakfast = Pet(1).basket()[..2].list()
  expect History { name: "Kit", seed: 1, offers: [breakfast] }.replay().pet.turn == 1
  expect History { name: "Kit", seed: 1, offers: [[:yarn, :drum], breakfast] }.replay().pet.turn
    == 0
}
