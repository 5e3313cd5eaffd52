// Who says what, before a vote and after it.
import ../rules/aftermath { Effect }
import ../rules/calendar
import ../rules/deals { Deal }
import ../rules/heads { Head }
import ../rules/life { Episode }
import ../rules/pet { Pet }
import ../rules/things { Thing }
import ./voices { Cue }

// Counting the day too keeps a head from saying the same thing at every breakfast.
pub fn words(pet: Pet, head: Head, cue: Cue) -> Text {
  voices.say(head, cue, pet.turn + 3 * (calendar.day(pet.turn) - 1))
}

pub fn remark(pet: Pet, head: Head, offers: [Thing]) -> Text {
  words(pet, head, remark_cue(pet, head, offers))
}

fn remark_cue(pet: Pet, head: Head, offers: [Thing]) -> Cue {
  mind = pet.mind(head)
  if not mind.is_awake { return :snores }
  if offers.first_where(offer => mind.feeling(offer) == :fears) is some(fear) {
    return :dreads(fear)
  }

  wish = mind.wish(offers) else return idle_cue(pet, head)
  match mind.feeling(wish) {
    :loves => :adores(wish)
    :likes => :wants(wish)
    else => :settles_for(wish)
  }
}

fn idle_cue(pet: Pet, head: Head) -> Cue {
  if pet.mind(head).is_sulking { return :sulks }
  favor = pet.council.ledger.favors.first_where(due => due.creditor == head) else return :chats
  :reminds(favor.debtor, favor.reason())
}

pub fn last_word(episode: Episode, head: Head) -> Text {
  words(episode.before, head, last_cue(episode, head))
}

fn last_cue(episode: Episode, head: Head) -> Cue {
  mind = episode.before.mind(head)
  if not mind.is_awake { return :snores }
  thing = episode.vote.winner else return :endures
  if episode.effects.filter_map(effect => cue_for(effect, head)).first() is some(cue) { return cue }
  if mind.feeling(thing).is_glad() { :enjoys(thing.kind) } else { :endures }
}

fn cue_for(effect: Effect, head: Head) -> Cue? {
  match effect {
    :dealt(Deal { request, terms: :braves }) if request.partner == head => :survives
    :outvoted(loser, _, _) if loser == head => :protests
    :upset(upset) => :suffers(upset)
    else => none
  }
}
