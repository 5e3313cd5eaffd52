// All that's left to chance. It follows from the egg's seed, so a life can be replayed exactly.
// Draw only by `below`, `sample` and `shuffle`, which stay the same from one Stet to the next.
import random
import ./calendar { Turn }
import ./heads { Head }
import ./mind { Mind }
import ./things { Kind, Thing }

type Purpose = tastes | basket | nap

fn dice(seed: Int, purpose: Purpose, index: Int) -> random.Rng {
  random.stream(seed, index * Purpose.all.size + Int(purpose))
}

// A head likes about half of the things that it neither loves nor fears.
pub fn inborn_mind(seed: Int, head: Head) -> Mind {
  claim result.is_awake and not result.is_sulking
  claim every thing: Thing {
    result.loves.has(thing) == (thing.loved_by == head)
      and result.fears.has(thing) == (thing.feared_by == head)
  }

  var rng = dice(seed, :tastes, Int(head))
  var mind = Mind {
    loves: Thing.all.filter(thing => thing.loved_by == head),
    fears: Thing.all.filter(thing => thing.feared_by == head),
  }

  for kind in Kind.all {
    rest = Thing.all.filter(thing => thing.kind == kind and mind.feeling(thing) == :dislikes)
    mind.likes.append(rng.sample(rest, (rest.size + 1) / 2))
  }

  mind
}

// The keeper has four things to choose from, among which each head has one to love.
pub fn basket(seed: Int, turn: Turn) -> List<Thing> {
  var rng = dice(seed, :basket, turn)
  var stock = Thing.all.filter(thing => thing.kind == calendar.occasion(turn).kind)
  rng.shuffle(edit stock)

  var picked = Head.all.filter_map(head => stock.first_where(thing => thing.loved_by == head))
  stock.retain(thing => not picked.has(thing))
  picked.push(stock[0])
  picked.sorted_by(thing => Int(thing))
}

// From the second day on, one head naps through playtime or supper.
pub fn napper(seed: Int, turn: Turn) -> Head? {
  day = calendar.day(turn)
  var rng = dice(seed, :nap, day)
  naptime: calendar.Occasion = if rng.below(2) == 0 { :playtime } else { :supper }
  if day == 1 or calendar.occasion(turn) != naptime { return none }
  Head.all[rng.below(Head.all.size)]
}
