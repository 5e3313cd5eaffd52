// Five whole weeks as the page saved them, one for each adult. In weeks/, NAME.json is the save,
// and NAME.txt has what its keeper saw at each vote.
//
// A save is replayed, so if a test here fails, the games in people's browsers have changed too.
// Don't record a week again unless that's meant.
import codec
import format
import json
import random
import sha256
import ../rules/calendar { Turn }
import ../rules/edits
import ../rules/family { Family, Save }
import ../rules/fate { Fate }
import ../rules/heads { Head }
import ../rules/life { Episode, History }
import ../rules/luck
import ../rules/things { Thing }
import ../rules/trust { Pair }

pub table Week | fate: Fate {
  harmony      | :harmony
  committee    | :committee
  go_between   | :go_between(:snake)
  left_out     | :left_out(:goat)
  quarrel      | :quarrel
}

const files = embed "weeks/"

fn file(name: Str) -> Text {
  (_, bytes) = files.first_where(entry => entry.0 == name) else panic("there's no {name}")
  bytes.utf8_lossy()
}

pub fn Week.save(self) -> Text { file("{@name}.json").trim() }
pub fn Week.record(self) -> List<Text> { file("{@name}.txt").lines().map(line => "{line}") }
pub fn history_of(week: Week) -> History { json.decode<History>(week.save()) }

fn listed(things: [Thing]) -> Text { things.map(thing => thing.name).join(" ") }

// The basket and the ballots, and then how things stood afterward. Heads are in hatching order.
fn recorded(episode: Episode) -> Text {
  (vote, council) = (episode.vote, episode.after.council)
  [
    "basket {listed(episode.before.basket())}",
    "votes {Head.all.map(head => vote.ballots.of(head)?.name else "-").join(" ")}",
    "won {vote.winner?.name else "-"}",
    "trust {Pair.all.map(pair => "{council.trust.level(pair)}").join(" ")}",
    "waits {Head.all.map(head => "{council.waits.of(head)}").join(" ")}",
    "full {episode.after.stomach.contents.size}",
    labeled("debts", council.ledger.favors.map(due => "{due.debtor.name}>{due.creditor.name}")),
    labeled(
      "sulks",
      Head.all.filter(head => council.minds.of(head).is_sulking).map(head => "{head.name}"),
    ),
  ].join("; ")
}

fn labeled(label: Str, words: [Text]) -> Text {
  "{label} {if words.is_empty() { "-" } else { words.join(" ") }}"
}

test "a saved week is replayed to its end, with every vote as it was" {
  week = each(Week.all)
  life = history_of(week).replay()
  record = week.record()
  for turn, episode in life.episodes { expect recorded(episode) == record[turn] }
  expect life.episodes.size == 28 and life.pet.is_grown()
  expect life.pet.fate() == week.fate
}

// Five weeks miss a rule that seldom applies, so this pins many more. The offers go by the dice
// alone, and never by how the game is going.
test "300 more weeks are replayed as they were" {
  var rng = random.new(0), lines = List<Text>()
  for _ in 0..300 {
    seed = rng.below(1_000_000_000)
    var history = History { name: "Kit", seed }
    for turn in 0..28 {
      count = 2 + rng.below(2)
      history.offers.push(rng.sample(luck.basket(seed, turn), count))
    }

    lines.append(history.replay().episodes.map(recorded))
  }

  expect lines.size == 300 * 28
  expect codec.hex(sha256.sha256(lines.join("\n")))
    == "56270dc7026b0ae01c211d2dbf01e41312e93000b692204418dd330e5c5132eb"
}

test "a save with a vote past the end of the week stops at the adult" {
  var history = history_of(:harmony)
  adult = history.replay().pet
  history.offers.push(adult.basket()[..2].list())
  expect history.replay().pet == adult
}

test "a save that was edited is played up to its first bad offer, and goes on from there" (
  week: Week,
  turn: Turn,
  forged: List<Thing>,
) {
  var history = history_of(week)
  if turn == 28 { return }
  past = history.replay().episodes
  basket = past[turn].before.basket()
  is_fair = forged.size is 2 | 3
    and Set.of(forged).size == forged.size
    and forged.all(thing => basket.has(thing))

  history.offers[turn] = forged
  expect history.replay().pet.turn == if is_fair { 28 } else { turn }
  if not is_fair {
    mended = edits.with_vote(Family(Save { latest: format.Flat(history) }), past[turn].offers)
    expect Family(mended).latest().episodes == past[..turn + 1]
  }
}
