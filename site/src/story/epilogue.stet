// The story of the adult.
import ../art/face { Expression }
import ../rules/aftermath { Effect }
import ../rules/deals { Deal }
import ../rules/fate { Fate, flying_trust }
import ../rules/heads { Head }
import ../rules/life { Life }
import ./report

fn title(fate: Fate) -> Str {
  match fate {
    :harmony => "the Three-Part Harmony"
    :committee => "the Standing Committee"
    :go_between(_) => "the Awkward Sandwich"
    :left_out(_) => "the Couple with a Lodger"
    :quarrel => "the Walking Argument"
  }
}

// Such as "Gerald the Awkward Sandwich".
pub fn full_name(adult: Life) -> Text { "{adult.name} {title(adult.pet.fate())}" }

// Each kind of adult has a title of its own, whichever head is in the middle or left out.
pub const kinds = 5

pub fn kinds_met(adults: [Life]) -> Int {
  Set.of(adults.map(adult => title(adult.pet.fate()))).size
}

pub fn story(fate: Fate) -> Text {
  match fate {
    :harmony => "Flying takes three heads that agree which way is up, and yours do. They still keep count of favors, but only for fun."
    :committee => "All three are friends, and every meal is properly minuted. The motion to fly is still being debated. It needs {flying_trust} trust in every pair."
    :go_between(head) => "{report.names(head.others())} only speak through {head.title}, who is very tired. The wings will never beat in time until those two trade favors as well."
    :left_out(head) => "{report.names(head.others())} are inseparable. So, unfortunately, is {head.title}, who needed to be cut in on more deals."
    :quarrel => "It's feared across the land, mostly for the noise. Next time, set out things that the losing head can live with, and mind that stomach."
  }
}

pub fn farewell(fate: Fate, head: Head) -> (Expression, Text) {
  match (fate, head) {
    (:harmony, :lion) => (:happy, "I vote up!")
    (:harmony, :goat) => (:happy, "Seconded!")
    (:harmony, :snake) => (:happy, "Unanimousss!")
    (:committee, :lion) => (:happy, "I declare us grown.")
    (:committee, :goat) => (:calm, "Any other business?")
    (:committee, :snake) => (:calm, "Jussst lunch.")
    (:go_between(middle), _) if middle == head => (:scared, "You share a STOMACH. Just talk!")
    (:go_between(middle), _) => (:sulky, "{middle.title}, tell that one to move over.")
    (:left_out(lodger), _) if lodger == head => (:sulky, "I can hear you both, you know.")
    (:left_out(_), _) => (:happy, "Two heads are better than three.")
    (:quarrel, :lion) => (:sulky, "Forward!")
    (:quarrel, :goat) => (:sulky, "Left!")
    (:quarrel, :snake) => (:sulky, "I want a divorssse.")
  }
}

// Each figure comes with its label.
pub fn figures(life: Life) -> List<(Text, Int)> {
  effects = life.episodes.flat_map(episode => episode.effects)
  repaid = effects.count(effect => effect is :dealt(Deal { terms: :repays, .. }))
  inherited = life.legacy?.ledger.favors.size else 0
  [
    ("Favors earned", repaid + life.pet.council.ledger.favors.size - inherited),
    ("Called in", repaid),
    ("Fears faced", effects.count(effect => effect is :dealt(Deal { terms: :braves, .. }))),
    ("Sulks", effects.count(effect => effect is :outvoted(_, _, _))),
    ("Upset stomachs", effects.count(effect => effect is :upset(_))),
  ]
}
