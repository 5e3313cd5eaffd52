// What "Who wins a tie" shows. `offers` is what has been set out so far.
import ../rules/heads { Head }
import ../rules/life { Episode }
import ../rules/pet { Pet, fewest_offers }
import ../rules/tally
import ../rules/things { Thing }

// Why a head has no vote.
pub type Absence = asleep | too_scared

// This is shown before the talks end, so it goes by the wishes, and mustn't give away that a deal
// will get a scared head to vote. That's why it differs from report.abstained.
pub fn absence(pet: Pet, head: Head, offers: [Thing]) -> Absence? {
  if pet.is_grown() { return none }
  mind = pet.mind(head)
  if not mind.is_awake { return :asleep }
  if offers.size >= fewest_offers and mind.wish(offers) is none { :too_scared } else { none }
}

// A head with no vote can't win a tie, so it's behind the others.
pub fn order(pet: Pet, offers: [Thing]) -> List<Head> {
  tally.queue(pet.council.waits).sorted_by(head => absence(pet, head, offers) is not none)
}

pub fn marked(pet: Pet, offers: [Thing]) -> Head? {
  tally.queue(pet.council.waits).first_where(head => absence(pet, head, offers) is none)
}

// Whatever deal is made, and whatever the chimera inherited.
pub proof fn a_tie_goes_to_the_marked_head(episode: Episode) {
  claim if tally.tie_breaker(episode.vote.ballots, episode.before.council.waits) is some(head) {
    marked(episode.before, episode.offers) == head
      and episode.vote.winner == episode.vote.ballots.of(head)
  }
}
