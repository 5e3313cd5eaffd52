// Where a vote stands, and so how much the keeper has been told.
import ../rules/family { Family }
import ../rules/legacy { Legacy }
import ../rules/life { Episode, Life }
import ../rules/pet { Pet }
import ../rules/things { Thing }
import ./haggling { Line }

pub type Phase =
  | choosing(pet: Pet, offers: List<Thing>)
  | talks(episode: Episode, spoken: List<Line>)
  | result(episode: Episode)
  | adult(life: Life)

// The day moves on only when the keeper does, so under a result this is still the pet that voted.
pub fn Phase.pet_at_vote(self) -> Pet? {
  match self {
    :choosing(pet, _) => pet
    :talks(episode, _) | :result(episode) => episode.before
    :adult(_) => none
  }
}

// What a panel may show of the chimera. A vote is saved as soon as it's called, so the life has its
// result while the talks are still playing, and this doesn't.
pub data Told {
  legacy: Legacy?,
  episodes: List<Episode>,
  pet: Pet,
  offers: List<Thing> = [],  // What's set out for that pet's next vote.
}

pub fn Phase.told(self, life: Life) -> Told {
  everything = Told { legacy: life.legacy, episodes: life.episodes, pet: life.pet }
  match self {
    :choosing(_, offers) => Told { ..everything, offers }
    :talks(episode, _) => Told {
      ..everything,
      episodes: life.episodes[..episode.before.turn],
      pet: episode.before,
      offers: episode.offers,
    }
    :result(_) | :adult(_) => everything
  }
}

// An adult joins the album when its last talks are over. This isn't part of Told, where a long
// album would slow every click.
pub fn Phase.album(self, family: Family) -> List<Life> {
  if self is :talks(_, _) { family.adults_before_latest() } else { family.adults() }
}
