// All the chimeras in a save. Each is replayed in its turn, and so is what it leaves to its heir.
// damage.stet says when that falls short, and edits.stet makes the next save.
import format { Flat }
import json { Json }
import ./legacy { Legacy }
import ./life { History, Life }

// With no earlier chimeras, this is written just as a History is, which is all that a save once
// was.
pub data Save { latest: Flat<History>, earlier: List<History> = [] }
pub Save is Json { omits_defaults = true }

// A save always has a chimera, so this stands for a game with none.
pub const no_game = Save { latest: Flat(History { name: "", seed: 0, is_released: true }) }

// The oldest comes first.
pub fn Save.histories(self) -> List<History> { @earlier + [@latest.value] }

pub fn Save.of(take histories: List<History>) -> Save {
  latest = histories.pop() else return no_game
  Save { latest: Flat(latest), earlier: histories }
}

// `lives` has as many of the histories as could be replayed, including any that were released.
pub type Family { pub readonly histories: List<History>, pub readonly lives: List<Life> }
  claim 1 <= @lives.size <= @histories.size
  claim are_replays(@lives, @histories)
  claim @lives.size == @histories.size
    or not is_whole_week(@lives[@lives.size - 1], @histories[@lives.size - 1])

// Each life is its history's replay, from just what the one before left it, and that one was whole.
spec fn are_replays(lives: [Life], histories: [History]) -> Bool {
  lives.size <= histories.size and every i, life in lives {
    histories[i].replay(legacy: life.legacy) returns _
      and life == histories[i].replay(legacy: life.legacy)
      and (if i > 0 and histories[i].is_heir {
        life.legacy == Legacy(lives[i - 1])
      } else {
        life.legacy is none
      })
      and (i == 0 or is_whole_week(lives[i - 1], histories[i - 1]))
  }
}

spec fn is_whole_week(life: Life, history: History) -> Bool {
  life.pet.turn == 28 and history.offers.size == 28
}

pub fn Family.new(save: Save) -> Family {
  claim result.histories == save.earlier + [save.latest.value]

  replay_rest(save.histories(), [])
}

// Returns the family in that save. Only what differs from this one is replayed, so that a vote
// doesn't cost a week for each adult.
pub fn Family.updated(self, save: Save) -> Family {
  claim result.histories == save.earlier + [save.latest.value]

  histories = save.histories()
  var same = 0
  while same < min(@lives.size, histories.size) and histories[same] == @histories[same] {
    same += 1
  }

  replay_rest(histories, @lives[..same].list())
}

fn replay_rest(take histories: List<History>, take lives: List<Life>) -> Family {
  proved require histories.size > 0 and are_replays(lives, histories)
  claim result.histories == histories

  while lives.size < histories.size {
    invariant are_replays(lives, histories)

    if lives.last() is some(life) and not is_whole(life, histories[lives.size - 1]) { break }
    history = histories[lives.size]
    lives.push(history.replay(legacy: inheritance(history, lives.last())))
  }

  Family { histories, lives }
}

fn is_whole(life: Life, history: History) -> Bool {
  life.pet.is_grown() and life.episodes.size == history.offers.size
}

// A young chimera is always replaced, so the one before an heir is its parent. If a save that was
// changed by hand has none before it, it's wild.
fn inheritance(history: History, previous: read Life?) -> Legacy? {
  if history.is_heir { Legacy(try previous) } else { none }
}

// Where the replay stopped, both in `lives` and in `histories`.
pub fn Family.latest_index(self) -> Int { @lives.size - 1 }

pub fn Family.latest(self) -> read Life { @lives[@latest_index()] }

// The chimera that the game shows.
pub fn Family.on_show(self) -> read Life? {
  claim result == if @young() is none { @adults().last() } else { @young() }

  @lives.last_where(life => not life.is_released)
}

// The chimera that's being raised, if there is one.
pub spec fn Family.young(self) -> Life? {
  if @latest().pet.turn < 28 and not @latest().is_released { @latest() } else { none }
}

// The album as it was before the latest chimera could join it.
pub fn Family.adults_before_latest(self) -> List<Life> { in_album(@lives[..@latest_index()]) }

// The adults in the album. The oldest comes first.
pub fn Family.adults(self) -> List<Life> {
  claim result == @lives.filter(life => life.pet.turn == 28 and not life.is_released)

  in_album(@lives)
}

pub fn in_album(lives: [Life]) -> List<Life> { lives.filter(life => life.is_in_album()) }

pub fn Family.next_legacy(self) -> Legacy? { Legacy(try @adults().last()) }

// A family follows from its histories alone, however much of it was replayed before.
pub proof fn same_histories_same_lives(a: Family, b: Family, count: Int) {
  require 0 <= count <= a.lives.size and count <= b.histories.size
  require every i in 0..count { a.histories[i] == b.histories[i] }
  claim count <= b.lives.size and every i in 0..count { a.lives[i] == b.lives[i] }

  if count > 0 { same_histories_same_lives(a, b, count - 1) }
}
