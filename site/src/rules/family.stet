// All the chimeras in a save. Each is replayed in its turn, and so is what it leaves to its heir.
import format { Flat }
import json { Json }
import ./legacy { Legacy }
import ./life { Episode, History, Life }
import ./things { Thing }

// With no earlier chimeras, this is written just as a History is, which is all that a save once
// was.
pub data Save { latest: Flat<History>, earlier: List<History> = [] }
pub Save is Json { omits_defaults = true }

// The oldest comes first.
pub fn Save.histories(self) -> List<History> { @earlier + [@latest.value] }

// `lives` has as many of the histories as could be replayed, and the game opens at the last.
pub type Family { pub readonly histories: List<History>, pub readonly lives: List<Life> }

pub fn Family.new(save: Save) -> Family { replay_rest(save.histories(), []) }

// Returns the family in that save. Only what differs from this one is replayed, so that a vote
// doesn't cost a week for each adult.
pub fn Family.updated(self, save: Save) -> Family {
  histories = save.histories()
  var same = 0
  while same < min(@lives.size, histories.size) and histories[same] == @histories[same] {
    same += 1
  }

  replay_rest(histories, @lives[..same].list())
}

fn replay_rest(take histories: List<History>, take lives: List<Life>) -> Family {
  while lives.size < histories.size {
    if lives.last() is some(life) and not is_whole(life, histories[lives.size - 1]) { break }
    history = histories[lives.size]
    lives.push(history.replay(legacy: inheritance(history, lives.last())))
  }

  Family { histories, lives }
}

fn is_whole(life: Life, history: History) -> Bool {
  life.pet.is_grown() and life.episodes.size == history.offers.size
}

// A young chimera is always replaced, so the one before an heir is its parent. If an edit has left
// none before it, it's wild.
fn inheritance(history: History, previous: read Life?) -> Legacy? {
  if history.is_heir { Legacy(try previous) } else { none }
}

pub fn Family.latest(self) -> read Life { @lives[@lives.size - 1] }

// All but the latest. They're grown, and the oldest comes first.
pub fn Family.elders(self) -> [Life] { @lives[..@lives.size - 1] }

pub fn Family.adults(self) -> [Life] {
  if @latest().pet.is_grown() { @lives } else { @elders() }
}

pub fn Family.next_legacy(self) -> Legacy? { Legacy(try @adults().last()) }

// `later` counts the chimeras after the one at which the replay stopped.
pub type Damage = unreadable | cut_short(replayed: Int, total: Int, later: Int)

pub fn Family.damage(self) -> Damage? {
  claim (result is none)
    == (@lives.size == @histories.size
      and every i, life in @lives { life.episodes.size == @histories[i].offers.size })
  claim result is none
    or result == :cut_short(
      @lives.sum(life => life.episodes.size),
      @histories.sum(history => history.offers.size),
      @histories.size - @lives.size,
    )

  replayed = @lives.sum(life => life.episodes.size)
  total = @histories.sum(history => history.offers.size)
  later = @histories.size - @lives.size
  if replayed == total and later == 0 { none } else { :cut_short(replayed, total, later) }
}

// Returns the save with one more vote. It leaves out all that couldn't be replayed.
pub fn Family.with_vote(self, offers: [Thing]) -> Save {
  claim if Family(result) returns next and @latest().pet.can_be_offered(offers) {
    next.latest().episodes == @latest().episodes + [Episode(@latest().pet, offers)]
  }

  var latest = @latest_as_replayed()
  latest.offers.push(offers)
  Save { latest: Flat(latest), earlier: @histories[..@lives.size - 1] }
}

// Returns the save with a new egg. It leaves out a young chimera, and all that couldn't be
// replayed.
pub fn Family.with_egg(self, name: Str, seed: Int, is_heir: Bool) -> Save {
  var earlier = @histories[..@lives.size - 1].list()
  if @latest().pet.is_grown() { earlier.push(@latest_as_replayed()) }
  Save { latest: Flat(History { name, seed, is_heir }), earlier }
}

fn Family.latest_as_replayed(self) -> History {
  history = @histories[@lives.size - 1]
  History { ..history, offers: history.offers[..@latest().episodes.size].list() }
}
