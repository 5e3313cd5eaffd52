import ../rules/council { Vote }
import ../rules/deals { Talks }
import ../rules/heads { Head, PerHead }
import ../rules/life { Episode }
import ../rules/pet { Pet }
import ../rules/robot
import ../rules/tally { Ballots }
import ../rules/things { Thing }
import ./haggling
import ./report
import ./tableau
import ./voices

test "in any week, the talks that are shown end with the ballots that were counted" (seed: Int) {
  for episode in robot.raise(seed, 2).replay().episodes {
    expect tableau.haggled(episode, haggling.lines(episode)).ballots == episode.vote.ballots
  }
}

test "a vote with no voters is told as such" {
  nobody: Ballots = PerHead { lion: none, goat: none, snake: none }
  vote = Vote { wishes: nobody, talks: Talks {}, ballots: nobody, winner: none }
  episode = Episode { before: Pet(1), offers: [:fish, :egg], vote, effects: [], after: Pet(1) }
  expect report.headline(episode) == "Nobody voted, so the body stays put."
  expect tableau.decided(episode).winner is none
}

test "every fear has a line of its own" {
  for thing in Thing.all {
    head: Head = thing.feared_by else continue
    expect voices.say(head, :dreads(thing), 0).lower_ascii().contains(thing.name)
  }
}
