// What the scene shows at one moment.
import ../art/face { Expression, Look }
import ../rules/calendar { Occasion }
import ../rules/heads { PerHead, per_head }
import ../rules/mind { Mind }
import ../rules/pet { Pet }
import ../rules/things { Thing }
import ../rules/trust { Pair, full_trust }

pub data Tableau {
  occasion: Occasion,
  growth: F64,
  wingspan: F64,
  belly: List<Thing>,
  looks: PerHead<Look>,
}

pub fn at_rest(pet: Pet) -> Tableau {
  Tableau {
    occasion: pet.occasion(),
    growth: F64(pet.turn) / F64(calendar.turns),
    wingspan: F64(pet.council.trust.weakest()) / F64(full_trust),
    belly: pet.stomach.contents,
    looks: per_head(head => Look { expression: resting_face(pet.mind(head)) }),
  }
}

fn resting_face(mind: Mind) -> Expression {
  if not mind.is_awake { :asleep } else if mind.is_sulking { :sulky } else { :calm }
}
