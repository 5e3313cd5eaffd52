// What is said in the talks, and when a vote moves.
import ../helpers/robot
import ../rules/life { History }
import ../rules/things { Thing }
import ./report
import ./tableau

test "in any week, the talks that are shown end with the ballots that were counted" (seed: Int) {
  for episode in robot.raise(seed, :hasty).replay().episodes {
    expect tableau.haggled(episode, lines(episode)).ballots == episode.vote.ballots
  }
}

test "in any week, no vote moves before the last line of the talks" (seed: Int) {
  for episode in robot.raise(seed, :attentive).replay().episodes {
    spoken = lines(episode)
    for heard in 1..spoken.size {
      expect tableau.haggled(episode, spoken[..heard]).ballots == episode.vote.wishes
    }
  }
}

// This goes by the words alone, as a player would.
fn favors_promised(words: Str) -> Int {
  if words.lower_ascii().contains("two favors") { return 2 }
  offers = ["A favor for", "a king owes you", "I'll owe you", "I'm in your debt"]
  if offers.any(offer => words.contains(offer)) { 1 } else { 0 }
}

test "whatever is set out, a head comes to owe just what it was last heard to promise" (seed: Int) {
  for past in robot.raise(seed, :attentive).replay().episodes {
    for offers in past.before.arrangements() {
      episode = Episode(past.before, offers)
      (before, after) = (episode.before.council.ledger, episode.after.council.ledger)
      for debtor in Head.all {
        for creditor in debtor.others() {
          added = after.debt(debtor, creditor) - before.debt(debtor, creditor)
          if added <= 0 { continue }
          expect lines(episode).last_where(line => line.speaker == debtor) is some(line)
            and line.listener == creditor
            and favors_promised(line.words) == added
        }
      }
    }
  }
}

test "an old favor is said not to cover a fear just when one was called in for it" (seed: Int) {
  for past in robot.raise(seed, :attentive).replay().episodes {
    for offers in past.before.arrangements() {
      episode = Episode(past.before, offers)
      var reminders = List<Text>(), objectors = List<Head>()
      if episode.vote.talks.deal is some(Deal { request, terms: :braves }) {
        for favor in episode.after.council.ledger.favors {
          if (favor.debtor, favor.creditor) != (request.partner, request.asker) { continue }
          reminders.push(
            "{favor.debtor.title} still owes {favor.creditor.title} for {favor.thing.noun()}."
          )
          objectors.push(favor.debtor)
          break
        }
      }

      texts = report.notes(episode).map(note => note.text)
      expect texts.filter(text => text.contains("still owes")) == reminders
      objections = lines(episode).filter(line => line.words.contains("n't cover a"))
      expect objections.map(line => line.speaker) == objectors
    }
  }
}

test "of two old favors, the older is called in, and is named as still owed" {
  offers: List<List<Thing>> = [
    [:thistle, :mouse, :fish],
    [:flute, :crag, :pond],
    [:cabbage, :fish],
    [:hammock, :urn, :box],
    [:mouse, :fish],
    [:flute, :butterfly, :pond],
  ]
  episode = History { name: "Kit", seed: 31, offers }.replay().episodes[5]
  owed = episode.before.council.ledger.favors.filter(
    favor => favor.debtor == :lion and favor.creditor == :goat
  )
  expect owed.map(favor => favor.thing) == [:box, :fish]
  expect lines(episode).any(line => line.words == "You got the box, Lion. My turn.")
  expect report.notes(episode)[1].text == "Lion still owes Goat for the box."
}

test "in any week, no head says that two are even while one owes the other" (seed: Int) {
  for episode in robot.raise(seed, :hasty).replay().episodes {
    ledger = episode.after.council.ledger
    for line in lines(episode) {
      owed = ledger.debt(line.speaker, line.listener) + ledger.debt(line.listener, line.speaker)
      expect owed == 0 or not ["even", "square", "quits"].any(word => line.words.contains(word))
    }
  }
}
