// The three ways in which a save changes: a vote, a hatching and a release.
import format { Flat }
import ./damage
import ./family { Family, Save, in_album, same_histories_same_lives }
import ./life { Episode, History, Life, replays_again }
import ./release_lemmas { a_release_takes_one }
import ./things { Thing }

// Returns the save with one more vote. It leaves out all that couldn't be replayed.
pub fn with_vote(family: Family, offers: [Thing]) -> Save {
  claim if Family(result) returns next and family.latest().pet.can_be_offered(offers) {
    next.adults_before_latest() == family.adults()
      and next.latest().name == family.latest().name
      and next.latest().is_released == family.latest().is_released
      and next.latest().legacy == family.latest().legacy
      and next.latest().episodes
        == family.latest().episodes + [Episode(family.latest().pet, offers)]
  }

  last = family.latest_index()
  var latest = latest_as_replayed(family)
  latest.offers.push(offers)
  save = Save { latest: Flat(latest), earlier: family.histories[..last] }
  proof {
    if Family(save) returns next {
      same_histories_same_lives(family, next, last)
      prove next.lives.size == family.lives.size
      prove next.histories[last] == save.latest.value
      replays_again(family.latest(), save.latest.value, next.latest())
    }
  }

  save
}

// Returns the save with a new egg. It leaves out all that came after the newest adult in the album,
// which is then just before the egg, where an heir's parent has to be.
pub fn with_egg(family: Family, name: Str, seed: Int, is_heir: Bool) -> Save {
  claim if Family(result) returns next {
    next.adults_before_latest() == family.adults()
      and next.latest().name == name
      and not next.latest().is_released
      and next.latest().pet.seed == seed
      and next.latest().episodes.is_empty()
      and next.latest().legacy == if is_heir { family.next_legacy() } else { none }
  }

  last = family.latest_index()
  earlier: List<History> = if family.latest().is_in_album() {
    family.histories[..last] + [latest_as_replayed(family)]
  } else {
    family.histories[..end_of_album(family.lives)]
  }

  save = Save { latest: Flat(History { name, seed, is_heir }), earlier }
  proof {
    if Family(save) returns next {
      if family.latest().is_in_album() {
        same_histories_same_lives(family, next, last)
        prove next.lives.size >= family.lives.size
        prove next.histories[last] == save.earlier[last]
        replays_again(family.latest(), save.earlier[last], next.lives[last])
      } else {
        same_histories_same_lives(family, next, save.earlier.size)
      }

      prove next.lives.size == save.earlier.size + 1
      prove next.lives[..save.earlier.size] == family.lives[..save.earlier.size]
    }
  }

  save
}

// Returns the save without the adult at that place in `adults()`.
pub fn with_release(family: Family, place: Int) -> Save {
  require damage.of(family) is none and 0 <= place < family.adults().size
  claim if Family(result) returns next {
    next.adults() == family.adults()[..place] + family.adults()[place + 1..]
      and next.young() == family.young()
      and damage.of(next) is none
  }

  at = position(place, family.lives)
  var histories = family.histories
  if at + 1 < histories.size and histories[at + 1].is_heir {
    // Its heir is replayed from its week, so that has to stay.
    histories[at].is_released = true
  } else {
    // Nothing needs its week, or those of the released ancestors that were kept for it.
    histories.remove_range(end_of_album(family.lives[..at]), at + 1)
  }

  save = Save.of(histories)
  proof {
    if Family(save) returns next { a_release_takes_one(family, next, at) }
  }

  save
}

// Where the adult at that place in the album is among all the lives.
fn position(place: Int, lives: [Life]) -> Int {
  claim 0 <= result < lives.size and lives[result].is_in_album()
  claim in_album(lives[..result]).size == place

  var passed = 0
  for at, life in lives {
    invariant passed == in_album(lives[..at]).size

    if not life.is_in_album() { continue }
    if passed == place { return at }
    passed += 1
  }

  panic("the album has no such adult")
}

// How many lives there are, up to and including the last that's in the album.
pub fn end_of_album(lives: [Life]) -> Int {
  claim 0 <= result <= lives.size and in_album(lives[..result]) == in_album(lives)
  claim result == 0 or lives[result - 1].is_in_album()

  if lives.find_last_where(life => life.is_in_album()) is some(at) { at + 1 } else { 0 }
}

fn latest_as_replayed(family: Family) -> History {
  history = family.histories[family.latest_index()]
  History { ..history, offers: history.offers[..family.latest().episodes.size].list() }
}
