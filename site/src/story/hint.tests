// The hint comes true, whatever is set out.
import ../helpers/prose { named_in }
import ../helpers/robot
import ../rules/legacy { Legacy }
import ../rules/life { History }
import ../saves/weeks { history_of }
import ./haggling

// Reads a hint as a player would. Each head that it names will ask, in that order, except that
// "if Goat gets none" lets off the others when Goat gets a deal.
fn foretold(hint_text: Str, dealmaker: Head?) -> List<Head> {
  named = named_in(hint_text)
  if named is [first, _]
      and first == dealmaker
      and hint_text.contains("if {first.title} gets none") {
    return [first]
  }

  named
}

// Returns the heads that are heard asking, one for each turn that a head takes.
fn heard_asking(episode: Episode) -> List<Head> {
  var askers = List<Head>(), lines = haggling.lines(episode)

  // A deal that faces a fear has a third line, which asks for nothing.
  if episode.vote.talks.deal is some(Deal { request, terms: :braves }) {
    expect lines.pop() is some(last)
      and last.speaker == request.asker
      and last.listener == request.partner
  }

  for exchange in lines.chunks(2) {
    (question, answer) = (exchange[0], exchange[1])
    expect answer.speaker == question.listener and answer.listener == question.speaker
    if askers.last() != question.speaker { askers.push(question.speaker) }
  }

  askers
}

test "whatever is set out, the heads ask just as the hint foretold, and are answered" (seed: Int) {
  for past in robot.raise(seed, :hasty).replay().episodes {
    pet = past.before
    for offers in pet.arrangements() {
      episode = Episode(pet, offers)
      dealmaker = episode.vote.talks.deal?.request.asker
      expect heard_asking(episode) == foretold(about(pet, offers), dealmaker)
    }
  }
}

test "an heir's heads ask as foretold, and name an ancestor just for an inherited favor" (
  parents_seed: Int,
  seed: Int,
) {
  parent = History { ..robot.raise(parents_seed, :hasty), name: "Ada" }.replay()
  for past in robot.raise(seed, :careless).replay(legacy: Legacy(parent)).episodes {
    pet = past.before
    for offers in pet.arrangements() {
      episode = Episode(pet, offers)
      dealmaker = episode.vote.talks.deal?.request.asker
      expect heard_asking(episode) == foretold(about(pet, offers), dealmaker)
      for line in haggling.lines(episode) {
        is_inherited = line.is_request() and pet.council.ledger.favors.any(favor => {
          (favor.debtor, favor.creditor) == (line.listener, line.speaker)
            and favor.ancestor == "Ada"
        })

        expect line.words.contains("Ada") == is_inherited
      }
    }
  }
}

test "a tip tells of a favor just when something in the basket would call it in" (seed: Int) {
  for past in robot.raise(seed, :hasty).replay().episodes {
    pet = past.before
    var callable = List<List<Head>>()
    for offers in pet.arrangements() {
      if Episode(pet, offers).vote.talks.deal is some(Deal { request, terms: :repays }) {
        callable.push([request.asker, request.partner])
      }
    }

    tip = about(pet, [])
    if tip.contains("a favor from") {
      expect callable.has(named_in(tip))
    } else {
      // A hungry night is the one thing that's more urgent.
      expect callable.is_empty() or tip.contains("The stomach is empty")
    }
  }
}

// The answers are read off saves/weeks/go_between.txt.
test "a tip leaves out a sleeping debtor, and tells of a head that's up alone" {
  week = history_of(:go_between).replay().episodes
  expect about(week[8].before, [])
    .ends_with("a head asks for one when something it loves is losing.")
  expect about(week[20].before, []).ends_with("Only Goat is awake, so there's nobody to argue.")
}
