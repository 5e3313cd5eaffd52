// What a result says of a vote.
import ../helpers/prose { named_in }
import ../helpers/robot
import ../rules/pet { Pet }
import ../saves/weeks { history_of }
import ./tableau

// Reads the badges as a player would. One counts for a pair if its line says "every pair", or if it
// begins with one of the two and goes on to name the other.
fn badge_total(listed: [Note], pair: Pair) -> Int {
  listed
    .filter(note => {
      named = named_in(note.text)
      note.text.contains("every pair")
        or (named.has(pair.first) and named.has(pair.second) and pair.has(named[0]))
    })
    .sum(note => note.trust)
}

test "in any week, each pair's badges add up to its change, or a last line gives the real one" (
  seed: Int,
  is_attentive: Bool,
) {
  for episode in robot.raise(seed, if is_attentive { :attentive } else { :careless })
      .replay().episodes {
    listed = notes(episode)
    var expected = List<Text>()
    for pair in [Pair.lion_goat, Pair.lion_snake, Pair.goat_snake] {
      was: Int = episode.before.council.trust.level(pair)
      reach = was + badge_total(listed, pair)
      if reach > 20 {
        expected.push(
          "{pair.title()} stop at 20 ({if was == 20 { "no change" } else { "+{20 - was}" }})."
        )
      } else if reach < 0 {
        expected.push("{pair.title()} stop at 0 ({if was == 0 { "no change" } else { "−{was}" }}).")
      }

      expect episode.after.council.trust.level(pair) == reach.clamp(0, 20)
    }

    texts = listed.map(note => note.text)
    expect texts.count(text => text.contains(" stop at ")) == expected.size
    expect texts[texts.size - expected.size..] == expected
  }
}

test "a vote with no voters is told as such" {
  episode = Episode(Pet(1), [])
  expect headline(episode) == "Nobody voted, so the body stays put."
  expect tableau.decided(episode).winner is none
}

// The answers are read off saves/weeks/go_between.txt.
test "a report says which head called in a favor, and which faced a fear" {
  week = history_of(:go_between).replay().episodes
  expect note(week[4].effects[0]).text == "Snake calls in a favor, and Goat pays up."
  expect note(week[5].effects[0]).text == "Goat gets over a fear for Snake, and earns two favors."
}

test "in any week, a tie is told by the waits of the heads that voted" (seed: Int) {
  for episode in robot.raise(seed, :careless).replay().episodes {
    (ballots, waits) = (episode.vote.ballots, episode.before.council.waits)
    voters = Head.all.filter(head => ballots.of(head) is not none)
    headline = headline(episode)
    backers = voters.filter(head => ballots.of(head) == episode.vote.winner)
    expect headline.starts_with("A tie!") == (backers.size == 1 and voters.size > 1)
    if backers is [head] and voters.size > 1 {
      is_longest = voters.all(other => other == head or waits.of(other) < waits.of(head))
      reason = if is_longest { "longest" } else { "as long as any" }
      expect headline.starts_with("A tie! {head.title} has waited {reason}")
    }
  }
}
