// The talks before a count, as lines to be spoken one at a time.
import ../art/face { Expression }
import ../rules/deals { Deal, Excuse, Request }
import ../rules/heads { Head }
import ../rules/life { Episode }
import ../rules/pet { Pet }
import ./script
import ./voices { Cue }

pub data Line {
  speaker: Head,
  listener: Head,
  cue: Cue,
  words: Text,
  expression: Expression,
  seals: Request? = none,  // The partner's vote moves on the line that seals a deal.
}

pub fn Line.is_request(self) -> Bool { @cue is :bargains(_, _) | :calls_in(_, _) }

// How many favors the speaker takes on by this line.
spec fn Line.promises(self) -> Int {
  match @cue {
    :bargains(_, _) => 1
    :agrees_to_price => 2
    else => 0
  }
}

pub fn lines(episode: Episode) -> List<Line> {
  // No head comes to owe a favor that it wasn't heard offering or agreeing to.
  claim every debtor: Head {
    every creditor: Head {
      added = episode.after.council.ledger.debt(debtor, creditor)
        - episode.before.council.ledger.debt(debtor, creditor)
      added <= 0 or any line in result {
        line.speaker == debtor and line.listener == creditor and line.promises() == added
      }
    }
  }

  // Only the last line of a deal moves a vote. For a fear, that's the asker's agreement.
  claim every i, line in result {
    line.seals == if i == result.size - 1 { episode.vote.talks.deal?.request } else { none }
  }

  claim if episode.vote.talks.deal is some(Deal { request, terms: :braves }) {
    result.last() is some(line) and line.speaker == request.asker and line.cue == :agrees_to_price
  }

  (pet, talks) = (episode.before, episode.vote.talks)
  var spoken = List<Line>()
  var heard = Set<(Head, Excuse)>()
  for refusal in talks.refusals {
    // It's dull to hear one asker get the same excuse twice.
    rebuff = (refusal.request.asker, refusal.excuse)
    if heard.has(rebuff) { continue }
    heard.add(rebuff)
    expression: Expression = if refusal.excuse == :afraid { :scared } else { :sulky }
    spoken.push(ask(pet, refusal.request))
    spoken.push(by_partner(pet, refusal.request, :refuses(refusal.excuse), expression))
  }

  if talks.deal is some(Deal { request, terms }) {
    // A head that could have called in a favor would have, so this one is heard offering.
    prove terms != :gives_way or pet.council.ledger.debt(request.partner, request.asker) == 0
    question = ask(pet, request)
    spoken.push(question)
    match terms {
      :gives_way =>
        spoken.push(Line { ..by_partner(pet, request, :gives_way, :calm), seals: request })
      :repays => spoken.push(Line { ..by_partner(pet, request, :repays, :calm), seals: request })
      :braves => {
        // The asker offered one favor at most, so there's no deal until it has agreed to two.
        price: Cue = if question.cue is :calls_in(_, _) {
          :names_price_despite_debt
        } else {
          :names_price
        }

        spoken.push(by_partner(pet, request, price, :scared))
        spoken.push(Line { ..by_asker(pet, request, :agrees_to_price, :calm), seals: request })
      }
    }
  }

  spoken
}

fn ask(pet: Pet, request: Request) -> Line {
  cue: Cue = if pet.council.ledger.oldest(request.partner, request.asker) is some(favor) {
    :calls_in(request.partner, favor.reason())
  } else {
    :bargains(request.partner, request.thing)
  }

  by_asker(pet, request, cue, :eager)
}

fn by_asker(pet: Pet, request: Request, cue: Cue, expression: Expression) -> Line {
  (speaker, listener) = (request.asker, request.partner)
  Line { speaker, listener, cue, words: script.words(pet, speaker, cue), expression }
}

fn by_partner(pet: Pet, request: Request, cue: Cue, expression: Expression) -> Line {
  (speaker, listener) = (request.partner, request.asker)
  Line { speaker, listener, cue, words: script.words(pet, speaker, cue), expression }
}
