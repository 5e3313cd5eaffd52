// How much of a save couldn't be replayed.
import ./family { Family }

// `later` counts the chimeras after the one at which the replay stopped.
pub type Damage = unreadable | cut_short(replayed: Int, total: Int, later: Int)

pub fn of(family: Family) -> Damage? {
  claim (result is none)
    == (family.lives.size == family.histories.size
      and every i, life in family.lives { life.episodes.size == family.histories[i].offers.size })
  claim result is none
    or result == :cut_short(
      family.lives.sum(life => life.episodes.size),
      family.histories.sum(history => history.offers.size),
      family.histories.size - family.lives.size,
    )

  later = family.histories.size - family.lives.size
  if later == 0
      and family.latest().episodes.size == family.histories[family.latest_index()].offers.size {
    return none
  }

  :cut_short(
    family.lives.sum(life => life.episodes.size),
    family.histories.sum(history => history.offers.size),
    later,
  )
}
