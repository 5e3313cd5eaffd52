// All the chimeras in a save. Each is replayed in its turn, and so is what it leaves to its heir.
import format { Flat }
import json { Json }
import ./legacy { Legacy, same_week_same_legacy }
import ./life { Episode, History, Life, replays_again }
import ./things { Thing }

// With no earlier chimeras, this is written just as a History is, which is all that a save once
// was.
pub data Save { latest: Flat<History>, earlier: List<History> = [] }
pub Save is Json { omits_defaults = true }

// A save always has a chimera, so this stands for a game with none.
pub const no_game = Save { latest: Flat(History { name: "", seed: 0, is_released: true }) }

// The oldest comes first.
pub fn Save.histories(self) -> List<History> { @earlier + [@latest.value] }

// `lives` has as many of the histories as could be replayed, including any that were released.
pub type Family { pub readonly histories: List<History>, pub readonly lives: List<Life> }
  claim 1 <= @lives.size <= @histories.size
  claim are_replays(@lives, @histories)
  claim @lives.size == @histories.size
    or not is_whole_week(@lives[@lives.size - 1], @histories[@lives.size - 1])

// Each life is its history's replay, from just what the one before left it, and that one was whole.
spec fn are_replays(lives: [Life], histories: [History]) -> Bool {
  lives.size <= histories.size and every i, life in lives {
    histories[i].replay(legacy: life.legacy) returns _
      and life == histories[i].replay(legacy: life.legacy)
      and (if i > 0 and histories[i].is_heir {
        life.legacy == Legacy(lives[i - 1])
      } else {
        life.legacy is none
      })
      and (i == 0 or is_whole_week(lives[i - 1], histories[i - 1]))
  }
}

spec fn is_whole_week(life: Life, history: History) -> Bool {
  life.pet.turn == 28 and history.offers.size == 28
}

pub fn Family.new(save: Save) -> Family {
  claim result.histories == save.earlier + [save.latest.value]

  replay_rest(save.histories(), [])
}

// Returns the family in that save. Only what differs from this one is replayed, so that a vote
// doesn't cost a week for each adult.
pub fn Family.updated(self, save: Save) -> Family {
  claim result.histories == save.earlier + [save.latest.value]

  histories = save.histories()
  var same = 0
  while same < min(@lives.size, histories.size) and histories[same] == @histories[same] {
    same += 1
  }

  replay_rest(histories, @lives[..same].list())
}

fn replay_rest(take histories: List<History>, take lives: List<Life>) -> Family {
  proved require histories.size > 0 and are_replays(lives, histories)
  claim result.histories == histories

  while lives.size < histories.size {
    invariant are_replays(lives, histories)

    if lives.last() is some(life) and not is_whole(life, histories[lives.size - 1]) { break }
    history = histories[lives.size]
    lives.push(history.replay(legacy: inheritance(history, lives.last())))
  }

  Family { histories, lives }
}

fn is_whole(life: Life, history: History) -> Bool {
  life.pet.is_grown() and life.episodes.size == history.offers.size
}

// A young chimera is always replaced, so the one before an heir is its parent. If an edit has left
// none before it, it's wild.
fn inheritance(history: History, previous: read Life?) -> Legacy? {
  if history.is_heir { Legacy(try previous) } else { none }
}

// Where the replay stopped, both in `lives` and in `histories`.
pub fn Family.latest_index(self) -> Int { @lives.size - 1 }

pub fn Family.latest(self) -> read Life { @lives[@latest_index()] }

// The chimera that the game shows.
pub fn Family.on_show(self) -> read Life? {
  claim result == if @young() is none { @adults().last() } else { @young() }

  @lives.last_where(life => not life.is_released)
}

// The chimera that's being raised, if there is one.
spec fn Family.young(self) -> Life? {
  if @latest().pet.turn < 28 and not @latest().is_released { @latest() } else { none }
}

// The album as it was before the latest chimera could join it.
pub fn Family.adults_before_latest(self) -> List<Life> { in_album(@lives[..@latest_index()]) }

// The adults in the album. The oldest comes first.
pub fn Family.adults(self) -> List<Life> {
  claim result == @lives.filter(life => life.pet.turn == 28 and not life.is_released)

  in_album(@lives)
}

fn in_album(lives: [Life]) -> List<Life> { lives.filter(life => life.is_in_album()) }

pub fn Family.next_legacy(self) -> Legacy? { Legacy(try @adults().last()) }

// `later` counts the chimeras after the one at which the replay stopped.
pub type Damage = unreadable | cut_short(replayed: Int, total: Int, later: Int)

pub fn Family.damage(self) -> Damage? {
  claim (result is none)
    == (@lives.size == @histories.size
      and every i, life in @lives { life.episodes.size == @histories[i].offers.size })
  claim result is none
    or result == :cut_short(
      @lives.sum(life => life.episodes.size),
      @histories.sum(history => history.offers.size),
      @histories.size - @lives.size,
    )

  later = @histories.size - @lives.size
  if later == 0 and @latest().episodes.size == @histories[@latest_index()].offers.size {
    return none
  }

  :cut_short(
    @lives.sum(life => life.episodes.size),
    @histories.sum(history => history.offers.size),
    later,
  )
}

// Returns the save with one more vote. It leaves out all that couldn't be replayed.
pub fn Family.with_vote(self, offers: [Thing]) -> Save {
  claim if Family(result) returns next and @latest().pet.can_be_offered(offers) {
    next.adults_before_latest() == @adults()
      and next.latest().name == @latest().name
      and next.latest().is_released == @latest().is_released
      and next.latest().legacy == @latest().legacy
      and next.latest().episodes == @latest().episodes + [Episode(@latest().pet, offers)]
  }

  var latest = @latest_as_replayed()
  latest.offers.push(offers)
  save = Save { latest: Flat(latest), earlier: @histories[..@latest_index()] }
  proof {
    if Family(save) returns next {
      same_histories_same_lives(self, next, @latest_index())
      prove next.lives.size == @lives.size
      prove next.histories[@latest_index()] == save.latest.value
      replays_again(@latest(), save.latest.value, next.latest())
    }
  }

  save
}

// Returns the save with a new egg. It leaves out all that came after the newest adult in the album,
// which is then just before the egg, where an heir's parent has to be.
pub fn Family.with_egg(self, name: Str, seed: Int, is_heir: Bool) -> Save {
  claim if Family(result) returns next {
    next.adults_before_latest() == @adults()
      and next.latest().name == name
      and not next.latest().is_released
      and next.latest().pet.seed == seed
      and next.latest().episodes.is_empty()
      and next.latest().legacy == if is_heir { @next_legacy() } else { none }
  }

  earlier: List<History> = if @latest().is_in_album() {
    @histories[..@latest_index()] + [@latest_as_replayed()]
  } else {
    @histories[..end_of_album(@lives)]
  }

  save = Save { latest: Flat(History { name, seed, is_heir }), earlier }
  proof {
    if Family(save) returns next {
      if @latest().is_in_album() {
        same_histories_same_lives(self, next, @latest_index())
        prove next.lives.size >= @lives.size
        prove next.histories[@latest_index()] == save.earlier[@latest_index()]
        replays_again(@latest(), save.earlier[@latest_index()], next.lives[@latest_index()])
      } else {
        same_histories_same_lives(self, next, save.earlier.size)
      }

      prove next.lives.size == save.earlier.size + 1
      prove next.lives[..save.earlier.size] == @lives[..save.earlier.size]
    }
  }

  save
}

// Returns the save without the adult at that place in `adults()`.
pub fn Family.with_release(self, place: Int) -> Save {
  require @damage() is none and 0 <= place < @adults().size
  claim if Family(result) returns next {
    next.adults() == @adults()[..place] + @adults()[place + 1..]
      and next.young() == @young()
      and next.damage() is none
  }

  at = position(place, @lives)
  var histories = @histories
  if at + 1 < histories.size and histories[at + 1].is_heir {
    // Its heir is replayed from its week, so that has to stay.
    histories[at].is_released = true
  } else {
    // Nothing needs its week, or those of the released ancestors that were kept for it.
    histories.remove_range(end_of_album(@lives[..at]), at + 1)
  }

  spec kept = histories
  save = Save.of(histories)
  proof {
    album_around(@lives[..at], @lives[at], @lives[at + 1..], @lives)
    if Family(save) returns next and kept.size > 0 {
      prove next.histories == kept
      if at + 1 < @histories.size and @histories[at + 1].is_heir {
        marking_changes_no_week(self, next, at, @lives.size)
        album_around(@lives[..at], next.lives[at], @lives[at + 1..], next.lives)
      } else {
        from = end_of_album(@lives[..at])
        cutting_changes_no_other(self, next, from, at + 1, @lives.size - at - 1)
        prove next.lives == @lives[..from] + @lives[at + 1..]
      }

      prove in_album(next.lives) == in_album(@lives[..at]) + in_album(@lives[at + 1..])
    }
  }

  save
}

fn Save.of(take histories: List<History>) -> Save {
  latest = histories.pop() else return no_game
  Save { latest: Flat(latest), earlier: histories }
}

// Where the adult at that place in the album is among all the lives.
fn position(place: Int, lives: [Life]) -> Int {
  claim 0 <= result < lives.size and lives[result].is_in_album()
  claim in_album(lives[..result]).size == place

  var passed = 0
  for at, life in lives {
    invariant passed == in_album(lives[..at]).size

    if not life.is_in_album() { continue }
    if passed == place { return at }
    passed += 1
  }

  panic("the album has no such adult")
}

// How many lives there are, up to and including the last that's in the album.
fn end_of_album(lives: [Life]) -> Int {
  claim 0 <= result <= lives.size and in_album(lives[..result]) == in_album(lives)
  claim result == 0 or lives[result - 1].is_in_album()

  if lives.find_last_where(life => life.is_in_album()) is some(at) { at + 1 } else { 0 }
}

fn Family.latest_as_replayed(self) -> History {
  history = @histories[@latest_index()]
  History { ..history, offers: history.offers[..@latest().episodes.size].list() }
}

// A family follows from its histories alone, however much of it was replayed before.
pub proof fn same_histories_same_lives(a: Family, b: Family, count: Int) {
  require 0 <= count <= a.lives.size and count <= b.histories.size
  require every i in 0..count { a.histories[i] == b.histories[i] }
  claim count <= b.lives.size and every i in 0..count { a.lives[i] == b.lives[i] }

  if count > 0 { same_histories_same_lives(a, b, count - 1) }
}

proof fn album_around(older: [Life], life: Life, newer: [Life], all: [Life]) {
  require all == older + [life] + newer
  claim if life.is_in_album() {
    in_album(all) == in_album(older) + [life] + in_album(newer)
  } else {
    in_album(all) == in_album(older) + in_album(newer)
  }
}

// Marking one history as released changes no chimera's week.
proof fn marking_changes_no_week(a: Family, b: Family, at: Int, count: Int) {
  require a.lives.size == a.histories.size == b.histories.size and 0 <= count <= a.lives.size
  require every i, history in a.histories {
    b.histories[i] == if i == at { History { ..history, is_released: true } } else { history }
  }

  require every i, life in a.lives { life.episodes.size == a.histories[i].offers.size }
  claim count <= b.lives.size and every i in 0..count { b.lives[i].is_same_week(a.lives[i]) }

  if count == 0 { return }
  last = count - 1
  marking_changes_no_week(a, b, at, last)
  if last > 0 and a.histories[last].is_heir {
    same_week_same_legacy(a.lives[last - 1], b.lives[last - 1])
  }

  replays_again(a.lives[last], b.histories[last], b.lives[last])
}

// Histories that no heir comes straight after can be cut out, and the others replay as they did.
proof fn cutting_changes_no_other(a: Family, b: Family, from: Int, to: Int, count: Int) {
  require 0 <= from < to and 0 <= count and to + count <= a.lives.size == a.histories.size
  require b.histories == a.histories[..from] + a.histories[to..]
  require to == a.histories.size or not a.histories[to].is_heir
  claim from + count <= b.lives.size and every i in 0..from { b.lives[i] == a.lives[i] }
  claim every i in from..from + count { b.lives[i] == a.lives[i - from + to] }

  if count == 0 {
    same_histories_same_lives(a, b, from)
    return
  }

  cutting_changes_no_other(a, b, from, to, count - 1)
  prove b.lives[from + count - 1].legacy == a.lives[to + count - 1].legacy
  prove b.lives[from + count - 1] == a.lives[to + count - 1]
}
