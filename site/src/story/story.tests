import ../helpers/robot
import ../rules/deals { Deal }
import ../rules/heads { Head }
import ../rules/legacy { Legacy }
import ../rules/life { Episode, History }
import ../rules/pet { Pet }
import ../rules/things { Thing }
import ../rules/trust { Pair }
import ../saves/weeks { history_of }
import ./haggling
import ./hunch
import ./report
import ./tableau
import ./voices

test "in any week, the talks that are shown end with the ballots that were counted" (seed: Int) {
  for episode in robot.raise(seed, :hasty).replay().episodes {
    expect tableau.haggled(episode, haggling.lines(episode)).ballots == episode.vote.ballots
  }
}

test "in any week, no vote moves before the last line of the talks" (seed: Int) {
  for episode in robot.raise(seed, :attentive).replay().episodes {
    lines = haggling.lines(episode)
    for heard in 1..lines.size {
      expect tableau.haggled(episode, lines[..heard]).ballots == episode.vote.wishes
    }
  }
}

// This goes by the words alone, as a player would.
fn favors_promised(words: Str) -> Int {
  if words.lower_ascii().contains("two favors") { return 2 }
  offers = ["A favor for", "a king owes you", "I'll owe you", "I'm in your debt"]
  if offers.any(offer => words.contains(offer)) { 1 } else { 0 }
}

test "whatever is set out, a head comes to owe just what it was last heard to promise" (seed: Int) {
  for past in robot.raise(seed, :attentive).replay().episodes {
    for offers in past.before.arrangements() {
      episode = Episode(past.before, offers)
      (before, after) = (episode.before.council.ledger, episode.after.council.ledger)
      for debtor in Head.all {
        for creditor in debtor.others() {
          added = after.debt(debtor, creditor) - before.debt(debtor, creditor)
          if added <= 0 { continue }
          expect haggling.lines(episode).last_where(line => line.speaker == debtor) is some(line)
            and line.listener == creditor
            and favors_promised(line.words) == added
        }
      }
    }
  }
}

test "an old favor is said not to cover a fear just when one was called in for it" (seed: Int) {
  for past in robot.raise(seed, :attentive).replay().episodes {
    for offers in past.before.arrangements() {
      episode = Episode(past.before, offers)
      var reminders = List<Text>(), objectors = List<Head>()
      if episode.vote.talks.deal is some(Deal { request, terms: :braves }) {
        for favor in episode.after.council.ledger.favors {
          if (favor.debtor, favor.creditor) != (request.partner, request.asker) { continue }
          reminders.push(
            "{favor.debtor.title} still owes {favor.creditor.title} for {favor.thing.noun()}."
          )
          objectors.push(favor.debtor)
          break
        }
      }

      texts = report.notes(episode).map(note => note.text)
      expect texts.filter(text => text.contains("still owes")) == reminders
      objections = haggling.lines(episode).filter(line => line.words.contains("n't cover a"))
      expect objections.map(line => line.speaker) == objectors
    }
  }
}

test "of two old favors, the older is called in, and is named as still owed" {
  offers: List<List<Thing>> = [
    [:thistle, :mouse, :fish],
    [:flute, :crag, :pond],
    [:cabbage, :fish],
    [:hammock, :urn, :box],
    [:mouse, :fish],
    [:flute, :butterfly, :pond],
  ]
  episode = History { name: "Kit", seed: 31, offers }.replay().episodes[5]
  owed = episode.before.council.ledger.favors.filter(
    favor => favor.debtor == :lion and favor.creditor == :goat
  )
  expect owed.map(favor => favor.thing) == [:box, :fish]
  expect haggling.lines(episode).any(line => line.words == "You got the box, Lion. My turn.")
  expect report.notes(episode)[1].text == "Lion still owes Goat for the box."
}

// Returns the heads in the order in which they're first named.
fn named_in(text: Str) -> List<Head> {
  Head.all
    .filter(head => text.contains(head.title))
    .sorted_by(head => text.cut_text(head.title).0.size)
}

// Reads a hunch as a player would. Each head that it names will ask, in that order, except that
// "if Goat gets none" lets off the others when Goat gets a deal.
fn foretold(hunch_text: Str, dealmaker: Head?) -> List<Head> {
  named = named_in(hunch_text)
  if named is [first, _]
      and first == dealmaker
      and hunch_text.contains("if {first.title} gets none") {
    return [first]
  }

  named
}

// Returns the heads that are heard asking, one for each turn that a head takes.
fn heard_asking(episode: Episode) -> List<Head> {
  var askers = List<Head>(), lines = haggling.lines(episode)

  // A deal that faces a fear has a third line, which asks for nothing.
  if episode.vote.talks.deal is some(Deal { request, terms: :braves }) {
    expect lines.pop() is some(last)
      and last.speaker == request.asker
      and last.listener == request.partner
  }

  for exchange in lines.chunks(2) {
    (question, answer) = (exchange[0], exchange[1])
    expect answer.speaker == question.listener and answer.listener == question.speaker
    if askers.last() != question.speaker { askers.push(question.speaker) }
  }

  askers
}

test "whatever is set out, the heads ask just as the hunch foretold, and are answered" (seed: Int) {
  for past in robot.raise(seed, :hasty).replay().episodes {
    pet = past.before
    for offers in pet.arrangements() {
      episode = Episode(pet, offers)
      dealmaker = episode.vote.talks.deal?.request.asker
      expect heard_asking(episode) == foretold(hunch.about(pet, offers), dealmaker)
    }
  }
}

test "an heir's heads ask as foretold, and name an ancestor just for an inherited favor" (
  parents_seed: Int,
  seed: Int,
) {
  parent = History { ..robot.raise(parents_seed, :hasty), name: "Ada" }.replay()
  for past in robot.raise(seed, :careless).replay(legacy: Legacy(parent)).episodes {
    pet = past.before
    for offers in pet.arrangements() {
      episode = Episode(pet, offers)
      dealmaker = episode.vote.talks.deal?.request.asker
      expect heard_asking(episode) == foretold(hunch.about(pet, offers), dealmaker)
      for line in haggling.lines(episode) {
        is_inherited = line.is_request() and pet.council.ledger.favors.any(favor => {
          (favor.debtor, favor.creditor) == (line.listener, line.speaker)
            and favor.ancestor == "Ada"
        })

        expect line.words.contains("Ada") == is_inherited
      }
    }
  }
}

test "a tip tells of a favor just when something in the basket would call it in" (seed: Int) {
  for past in robot.raise(seed, :hasty).replay().episodes {
    pet = past.before
    var callable = List<List<Head>>()
    for offers in pet.arrangements() {
      if Episode(pet, offers).vote.talks.deal is some(Deal { request, terms: :repays }) {
        callable.push([request.asker, request.partner])
      }
    }

    tip = hunch.about(pet, [])
    if tip.contains("a favor from") {
      expect callable.has(named_in(tip))
    } else {
      // A hungry night is the one thing that's more urgent.
      expect callable.is_empty() or tip.contains("The stomach is empty")
    }
  }
}

test "in any week, no head says that two are even while one owes the other" (seed: Int) {
  for episode in robot.raise(seed, :hasty).replay().episodes {
    ledger = episode.after.council.ledger
    for line in haggling.lines(episode) {
      owed = ledger.debt(line.speaker, line.listener) + ledger.debt(line.listener, line.speaker)
      expect owed == 0 or not ["even", "square", "quits"].any(word => line.words.contains(word))
    }
  }
}

// Reads the badges as a player would. One counts for a pair if its line says "every pair", or if it
// begins with one of the two and goes on to name the other.
fn badge_total(notes: [report.Note], pair: Pair) -> Int {
  notes
    .filter(note => {
      named = named_in(note.text)
      note.text.contains("every pair")
        or (named.has(pair.first) and named.has(pair.second) and pair.has(named[0]))
    })
    .sum(note => note.trust)
}

test "in any week, each pair's badges add up to its change, or a last line gives the real one" (
  seed: Int,
  is_attentive: Bool,
) {
  for episode in robot.raise(seed, if is_attentive { :attentive } else { :careless })
      .replay().episodes {
    notes = report.notes(episode)
    var expected = List<Text>()
    for pair in [Pair.lion_goat, Pair.lion_snake, Pair.goat_snake] {
      was: Int = episode.before.council.trust.level(pair)
      reach = was + badge_total(notes, pair)
      if reach > 20 {
        expected.push(
          "{pair.title()} stop at 20 ({if was == 20 { "no change" } else { "+{20 - was}" }})."
        )
      } else if reach < 0 {
        expected.push("{pair.title()} stop at 0 ({if was == 0 { "no change" } else { "−{was}" }}).")
      }

      expect episode.after.council.trust.level(pair) == reach.clamp(0, 20)
    }

    texts = notes.map(note => note.text)
    expect texts.count(text => text.contains(" stop at ")) == expected.size
    expect texts[texts.size - expected.size..] == expected
  }
}

test "a vote with no voters is told as such" {
  episode = Episode(Pet(1), [])
  expect report.headline(episode) == "Nobody voted, so the body stays put."
  expect tableau.decided(episode).winner is none
}

test "a new fear is named, and not in the words of the head that usually has it" {
  (head, thing) = (each(Head.all), each(Thing.all))
  words = voices.say(head, :dreads(thing), 0)
  if thing.feared_by != head { expect words.contains(thing.noun()) }
  for other in head.others() { expect words != voices.say(other, :dreads(thing), 0) }
}

test "every way to mention a favor says what it was for, and in whose week" {
  (head, variety) = (each(Head.all), each(0..2))
  (debtor, reason) = (head.others()[0], "the drum in Ada's week")
  expect voices.say(head, :reminds(debtor, reason), variety).contains(reason)
  expect voices.say(head, :calls_in(debtor, reason), variety).contains(reason)
}

test "every fear has a line of its own" {
  for thing in Thing.all {
    head: Head = thing.feared_by else continue
    expect voices.say(head, :dreads(thing), 0).lower_ascii().contains(thing.name)
  }
}

// The answers below are read off saves/weeks/go_between.txt.
fn vote_in_saved_week(turn: Int) -> Episode { history_of(:go_between).replay().episodes[turn] }

test "a report says which head called in a favor, and which faced a fear" {
  expect report.note(vote_in_saved_week(4).effects[0]).text
    == "Snake calls in a favor, and Goat pays up."
  expect report.note(vote_in_saved_week(5).effects[0]).text
    == "Goat gets over a fear for Snake, and earns two favors."
}

test "a tip leaves out a sleeping debtor, and tells of a head that's up alone" {
  expect hunch.about(vote_in_saved_week(8).before, [])
    .ends_with("a head asks for one when something it loves is losing.")
  expect hunch.about(vote_in_saved_week(20).before, [])
    .ends_with("Only Goat is awake, so there's nobody to argue.")
}

test "in any week, a tie is told by the waits of the heads that voted" (seed: Int) {
  for episode in robot.raise(seed, :careless).replay().episodes {
    (ballots, waits) = (episode.vote.ballots, episode.before.council.waits)
    voters = Head.all.filter(head => ballots.of(head) is not none)
    headline = report.headline(episode)
    backers = voters.filter(head => ballots.of(head) == episode.vote.winner)
    expect headline.starts_with("A tie!") == (backers.size == 1 and voters.size > 1)
    if backers is [head] and voters.size > 1 {
      is_longest = voters.all(other => other == head or waits.of(other) < waits.of(head))
      reason = if is_longest { "longest" } else { "as long as any" }
      expect headline.starts_with("A tie! {head.title} has waited {reason}")
    }
  }
}
