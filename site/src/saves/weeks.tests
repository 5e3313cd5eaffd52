// Five whole weeks as the page saved them, one for each adult. In weeks/, NAME.json is the save,
// and NAME.txt has what its keeper saw at each vote.
//
// A save is replayed, so if a test here fails, the games in people's browsers have changed too.
// Don't record a week again unless that's meant.
import json
import ../rules/fate { Fate }
import ../rules/heads { Head }
import ../rules/life { Episode, History }
import ../rules/things { Thing }
import ../rules/trust { Pair }

pub table Week | fate: Fate {
  harmony      | :harmony
  committee    | :committee
  go_between   | :go_between(:snake)
  left_out     | :left_out(:goat)
  quarrel      | :quarrel
}

const files = embed "weeks/"

fn file(name: Str) -> Text {
  (_, bytes) = files.first_where(entry => entry.0 == name) else panic("there's no {name}")
  bytes.utf8_lossy()
}

pub fn Week.save(self) -> Text { file("{@name}.json").trim() }
pub fn Week.record(self) -> List<Text> { file("{@name}.txt").lines().map(line => "{line}") }

fn listed(things: [Thing]) -> Text { things.map(thing => thing.name).join(" ") }

// The basket and the ballots, and then how things stood afterward. Heads are in hatching order.
fn recorded(episode: Episode) -> Text {
  (vote, council) = (episode.vote, episode.after.council)
  [
    "basket {listed(episode.before.basket())}",
    "votes {Head.all.map(head => vote.ballots.of(head)?.name else "-").join(" ")}",
    "won {vote.winner?.name else "-"}",
    "trust {Pair.all.map(pair => "{council.trust.level(pair)}").join(" ")}",
    "waits {Head.all.map(head => "{council.waits.of(head)}").join(" ")}",
    "full {episode.after.stomach.contents.size}",
    labeled("debts", council.ledger.favors.map(due => "{due.debtor.name}>{due.creditor.name}")),
    labeled(
      "sulks",
      Head.all.filter(head => council.minds.of(head).is_sulking).map(head => "{head.name}"),
    ),
  ].join("; ")
}

fn labeled(label: Str, words: [Text]) -> Text {
  "{label} {if words.is_empty() { "-" } else { words.join(" ") }}"
}

test "a saved week is replayed to its end, with every vote as it was" {
  week = each(Week.all)
  life = json.decode<History>(week.save()).replay()
  record = week.record()
  for turn, episode in life.episodes { expect recorded(episode) == record[turn] }
  expect life.episodes.size == 28 and life.pet.is_grown()
  expect fate.of(life.pet.council.trust) == week.fate
}
