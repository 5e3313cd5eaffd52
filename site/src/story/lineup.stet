// What "Who wins a tie" shows.
import ../rules/heads { Head }
import ../rules/life { Episode }
import ../rules/pet { Pet }
import ../rules/tally

// Why a head has no vote.
pub type Absence = asleep

pub fn absence(pet: Pet, head: Head) -> Absence? {
  if not pet.is_grown() and not pet.mind(head).is_awake { :asleep } else { none }
}

// A head with no vote can't win a tie, so it's behind the others.
pub fn order(pet: Pet) -> List<Head> {
  tally.queue(pet.council.waits).sorted_by(head => absence(pet, head) is not none)
}

pub fn marked(pet: Pet) -> Head? {
  tally.queue(pet.council.waits).first_where(head => absence(pet, head) is none)
}

// Whatever deal is made, and whatever the chimera inherited.
pub proof fn a_tie_goes_to_the_marked_head(episode: Episode) {
  claim if tally.tie_breaker(episode.vote.ballots, episode.before.council.waits) is some(head) {
    marked(episode.before) == head and episode.vote.winner == episode.vote.ballots.of(head)
  }
}
