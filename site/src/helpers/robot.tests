// A simulated keeper, for tests that need a whole week.
import random
import ../rules/calendar
import ../rules/life { History }
import ../rules/luck
import ../rules/pet { Pet }
import ../rules/things { Thing }
import ../rules/trust { Pair }

// How many of the 36 arrangements of a basket the keeper considers.
pub table Care | considered: Size {
  careless     | 1
  hasty        | 2
  casual       | 3
  attentive    | 6
  careful      | 36
}

// The keeper looks one vote ahead, and minds the weakest pair most.
fn worth(take pet: Pet, offers: [Thing]) -> Int {
  _ = pet.tempt(offers)
  -Pair.all.sum(pair => (30 - pet.council.trust.level(pair)).pow(2))
}

pub fn raise(seed: Int, care: Care) -> History {
  var history = History { name: "Kit", seed }, pet = Pet(seed), rng = random.new(seed)
  while not pet.is_grown() {
    ideas = rng.sample(pet.arrangements(), care.considered)
    best = ideas.max_by(offers => worth(pet, offers)) else panic("no ideas")
    _ = pet.tempt(best)
    history.offers.push(best)
  }

  history
}

pub fn set_out_first_two(name: Str, seed: Int) -> History {
  offers = List.filled_by(calendar.turns, turn => luck.basket(seed, turn)[..2].list())
  History { name, seed, offers }
}
