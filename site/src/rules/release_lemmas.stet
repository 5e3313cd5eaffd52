// Why a release takes one adult and changes no other chimera. In each lemma, `a` is the family
// before the release and `b` is the one after it. Nothing here runs.
import ./damage
import ./edits { end_of_album }
import ./family { Family, in_album, no_game, same_histories_same_lives }
import ./legacy { same_week_same_legacy }
import ./life { History, Life, replays_again }

// The adult at `at` was marked if it has an heir, and was otherwise cut out.
pub proof fn a_release_takes_one(a: Family, b: Family, at: Int) {
  require damage.of(a) is none and 0 <= at < a.lives.size and a.lives[at].is_in_album()

  spec (older, newer) = (a.lives[..at], a.lives[at + 1..])
  spec has_heir = at + 1 < a.histories.size and a.histories[at + 1].is_heir
  spec from = end_of_album(older)
  spec kept = a.histories[..from] + a.histories[at + 1..]

  require if has_heir {
    is_marked(a, b, at)
  } else {
    b.histories == if kept.is_empty() { [no_game.latest.value] } else { kept }
  }

  claim in_album(a.lives) == in_album(older) + [a.lives[at]] + in_album(newer)
  claim in_album(b.lives) == in_album(older) + in_album(newer)
  claim b.young() == a.young() and damage.of(b) is none

  album_around(older, a.lives[at], newer, a.lives)
  if has_heir {
    marking_changes_no_week(a, b, at, a.lives.size)
    album_around(older, b.lives[at], newer, b.lives)
  } else if not kept.is_empty() {
    cutting_changes_no_other(a, b, from, at + 1, newer.size)
    prove b.lives == a.lives[..from] + newer
  }
}

spec fn is_marked(a: Family, b: Family, at: Int) -> Bool {
  b.histories.size == a.histories.size and every i, history in a.histories {
    b.histories[i] == if i == at { History { ..history, is_released: true } } else { history }
  }
}

proof fn album_around(older: [Life], life: Life, newer: [Life], all: [Life]) {
  require all == older + [life] + newer
  claim if life.is_in_album() {
    in_album(all) == in_album(older) + [life] + in_album(newer)
  } else {
    in_album(all) == in_album(older) + in_album(newer)
  }
}

// Marking one history as released changes no chimera's week.
proof fn marking_changes_no_week(a: Family, b: Family, at: Int, count: Int) {
  require a.lives.size == a.histories.size and is_marked(a, b, at) and 0 <= count <= a.lives.size
  require every i, life in a.lives { life.episodes.size == a.histories[i].offers.size }
  claim count <= b.lives.size and every i in 0..count { b.lives[i].is_same_week(a.lives[i]) }

  if count == 0 { return }
  last = count - 1
  marking_changes_no_week(a, b, at, last)
  if last > 0 and a.histories[last].is_heir {
    same_week_same_legacy(a.lives[last - 1], b.lives[last - 1])
  }

  replays_again(a.lives[last], b.histories[last], b.lives[last])
}

// Histories that no heir comes straight after can be cut out, and the others replay as they did.
proof fn cutting_changes_no_other(a: Family, b: Family, from: Int, to: Int, count: Int) {
  require 0 <= from < to and 0 <= count and to + count <= a.lives.size == a.histories.size
  require b.histories == a.histories[..from] + a.histories[to..]
  require to == a.histories.size or not a.histories[to].is_heir
  claim from + count <= b.lives.size and every i in 0..from { b.lives[i] == a.lives[i] }
  claim every i in from..from + count { b.lives[i] == a.lives[i - from + to] }

  if count == 0 {
    same_histories_same_lives(a, b, from)
    return
  }

  cutting_changes_no_other(a, b, from, to, count - 1)
}
