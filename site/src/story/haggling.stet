// The talks before a count, as lines to be spoken one at a time.
import ../art/face { Expression }
import ../rules/deals { Deal, Excuse, Request }
import ../rules/heads { Head }
import ../rules/life { Episode }
import ../rules/pet { Pet }
import ../rules/things { Thing }
import ./script
import ./voices { Cue }

pub data Line {
  speaker: Head,
  listener: Head,
  words: Text,
  expression: Expression,
  new_ballot: Thing? = none,
}

pub fn lines(episode: Episode) -> List<Line> {
  (pet, talks) = (episode.before, episode.vote.talks)
  var spoken = List<Line>()
  var heard = Set<(Head, Excuse)>()
  for refusal in talks.refusals {
    // It's dull to hear one asker get the same excuse twice.
    rebuff = (refusal.request.asker, refusal.excuse)
    if heard.has(rebuff) { continue }
    heard.add(rebuff)
    expression: Expression = if refusal.excuse == :afraid { :scared } else { :sulky }
    spoken.push(ask(pet, refusal.request))
    spoken.push(reply(pet, refusal.request, :refuses(refusal.excuse), expression))
  }

  if talks.deal is some(Deal { request, terms }) {
    expression: Expression = if terms == :braves { :scared } else { :calm }
    spoken.push(ask(pet, request))
    spoken.push(Line {
      ..reply(pet, request, :accepts(terms), expression),
      new_ballot: request.thing,
    })
  }

  spoken
}

fn ask(pet: Pet, request: Request) -> Line {
  (speaker, listener) = (request.asker, request.partner)
  debt = pet.council.ledger.favors.first_where(
    favor => favor.debtor == listener and favor.creditor == speaker
  )
  cue: Cue = if debt is some(favor) {
    :calls_in(listener, favor.thing)
  } else {
    :bargains(listener, request.thing)
  }

  Line { speaker, listener, words: script.words(pet, speaker, cue), expression: :eager }
}

fn reply(pet: Pet, request: Request, cue: Cue, expression: Expression) -> Line {
  speaker = request.partner
  Line { speaker, listener: request.asker, words: script.words(pet, speaker, cue), expression }
}
