// A simulated keeper, for tests that need a whole week.
import random
import ../rules/calendar
import ../rules/life { History }
import ../rules/luck
import ../rules/pet { Pet }
import ../rules/things { Thing }
import ../rules/trust { Pair }

// These are how many of the 36 arrangements of a basket the keeper considers.
pub const careless = 1
pub const careful = 36

// The keeper looks one vote ahead, and minds the weakest pair most.
fn worth(take pet: Pet, offers: [Thing]) -> Int {
  _ = pet.tempt(offers)
  -Pair.all.sum(pair => (30 - pet.council.trust.level(pair)).pow(2))
}

pub fn raise(seed: Int, considered: Size) -> History {
  var history = History { name: "Kit", seed }, pet = Pet(seed), rng = random.new(seed)
  while not pet.is_grown() {
    ideas = rng.sample(pet.arrangements(), considered)
    best = ideas.max_by(offers => worth(pet, offers)) else panic("no ideas")
    _ = pet.tempt(best)
    history.offers.push(best)
  }

  history
}

pub fn set_out_first_two(name: Str, seed: Int) -> History {
  offers = List.filled_by(calendar.turns, turn => luck.basket(seed, turn)[..2].list())
  History { name, seed, offers }
}
