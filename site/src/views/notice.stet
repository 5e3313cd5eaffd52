// What's wrong with the save, and what the next save will do about it.
import ../game
import ../rules/damage { Damage }

pub view Notice(damage: Damage) {
  live can_vote = game.has_young_chimera

  <p class="alert danger notice" role="alert">
    match damage {
      :unreadable => {
        "Your saved game can't be read. Hatching a new egg will set it aside."
        // A tab keeps its game if the save goes bad while it's open.
        if @can_vote { " So will calling a vote." }
      }
      :cut_short(replayed, total, later) => {
        "Your saved game is damaged: {replayed} of {total.with_noun("vote", "votes")} could be replayed."
        if later > 0 {
          if @can_vote { " The next vote or hatching" } else { " The next hatching" }
          if replayed < total { " will drop the rest, and " } else { " will drop " }
          "{later.with_noun("later chimera", "later chimeras")}."
        } else if @can_vote {
          " Calling a vote will drop the rest."
        }
      }
    }
  </p>
}
