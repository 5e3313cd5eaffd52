// What the scene shows at one moment.
import ../art/face { Expression, Look }
import ../rules/calendar { Occasion }
import ../rules/heads { Head, PerHead, per_head }
import ../rules/life { Episode }
import ../rules/mind { Mind }
import ../rules/pet { Pet }
import ../rules/tally { Ballots }
import ../rules/things { Thing }
import ../rules/trust { full_trust }
import ./epilogue
import ./haggling { Line }
import ./phase { Phase }
import ./script

pub data Tableau {
  occasion: Occasion,
  growth: F64,
  wingspan: F64,
  belly: List<Thing>,
  looks: PerHead<Look>,
  speech: PerHead<Text?>,
  offers: List<Thing>,
  ballots: Ballots,
  winner: Thing? = none,
  is_flying: Bool = false,
}

// Things are set out on the left, then on the right, and then in front.
pub fn side_of(thing: Thing?, offers: [Thing]) -> Int {
  match offers.find_where(offer => thing == offer) {
    some(0) => -1
    some(1) => 1
    else => 0
  }
}

pub fn of(phase: Phase) -> Tableau {
  match phase {
    :choosing(pet, offers) => tempted(pet, offers)
    :talks(episode, spoken) => haggled(episode, spoken)
    :result(episode) => decided(episode)
    :adult(life) => grown(life.pet)
  }
}

// Before the vote, each head is eyeing what it wishes for.
fn tempted(pet: Pet, offers: [Thing]) -> Tableau {
  wishes = per_head(head => pet.mind(head).wish(offers))
  Tableau {
    occasion: pet.occasion(),
    growth: F64(pet.turn) / F64(calendar.turns),
    wingspan: F64(pet.council.trust.weakest()) / F64(full_trust),
    belly: pet.stomach.contents,
    looks: per_head(head => Look {
      expression: tempted_face(pet.mind(head), offers),
      gaze: side_of(wishes.of(head), offers),
    }),
    speech: per_head(head => some(script.remark(pet, head, offers))),
    offers,
    ballots: wishes,
  }
}

fn tempted_face(mind: Mind, offers: [Thing]) -> Expression {
  if not mind.is_awake { return :asleep }
  if offers.any(offer => mind.feeling(offer) == :fears) { return :scared }
  if mind.is_sulking { return :sulky }
  if offers.any(offer => mind.feeling(offer) == :loves) { :eager } else { :calm }
}

// Only the two heads in the latest request have bubbles, each with the last that it said.
pub fn haggled(episode: Episode, spoken: [Line]) -> Tableau {
  var scene = tempted(episode.before, episode.offers)
  scene.speech = PerHead { lion: none, goat: none, snake: none }
  latest_request = spoken.find_last_where(line => line.is_request()) else 0
  for i, line in spoken {
    if line.seals is some(request) { scene.ballots.of(request.partner) = request.thing }
    if i < latest_request { continue }
    scene.speech.of(line.speaker) = line.words
    scene.looks.of(line.listener).gaze = toward(line.listener, line.speaker)
    scene.looks.of(line.speaker) = Look {
      expression: line.expression,
      gaze: toward(line.speaker, line.listener),
      is_talking: i == spoken.size - 1,
    }
  }

  scene
}

fn toward(head: Head, other: Head) -> Int {
  if head == :goat or other == :snake { 1 } else { -1 }
}

pub fn decided(episode: Episode) -> Tableau {
  Tableau {
    ..tempted(episode.after, episode.offers),
    occasion: episode.before.occasion(),
    looks: per_head(head => Look {
      expression: final_face(
        episode.before.mind(head),
        episode.vote.winner,
        episode.after.mind(head),
      ),
    }),
    speech: per_head(head => some(script.last_word(episode, head))),
    ballots: episode.vote.ballots,
    winner: episode.vote.winner,
  }
}

fn final_face(before: Mind, winner: Thing?, after: Mind) -> Expression {
  if not before.is_awake { return :asleep }
  if after.is_sulking { return :sulky }
  thing = winner else return :calm
  if thing.kind == :bed { return :asleep }
  if after.feeling(thing).is_glad() { :happy } else { :calm }
}

pub fn grown(pet: Pet) -> Tableau {
  outcome = pet.fate()
  Tableau {
    ..tempted(pet, []),
    looks: per_head(head => Look { expression: epilogue.farewell(outcome, head).0 }),
    speech: per_head(head => some(epilogue.farewell(outcome, head).1)),
    is_flying: outcome == :harmony,
  }
}
