// The one stomach, which doesn't care which mouth the food came in by.
import ./things { Thing }

pub const capacity = 6

// There's an item for each portion, and the oldest comes first.
pub type Stomach { pub readonly contents: List<Thing> }
  claim @contents.size <= capacity
  claim @contents.size <= 6  // The rule as it's promised, apart from the code's constant.

// A hatchling still has some of its egg inside it.
pub fn Stomach.new() -> Stomach { Stomach { contents: [:egg] } }

pub type Upset = bellyache | hunger

// What would go wrong if the body did this now.
pub fn Stomach.upset_by(self, thing: Thing) -> Upset? {
  if thing.kind == :food {
    if @contents.size + thing.portions > capacity { return :bellyache }
  } else if thing.portions > @contents.size {
    return :hunger
  }

  none
}

// A meal adds as much as fits, and anything else burns as much as there is.
pub spec fn Stomach.has_undergone(self, thing: Thing, before: Stomach) -> Bool {
  had = before.contents.size
  if thing.kind == :food {
    @contents.size == min(had + thing.portions, capacity) and every i, portion in @contents {
      portion == if i < had { before.contents[i] } else { thing }
    }
  } else {
    @contents == before.contents[min(thing.portions, had)..]
  }
}

pub fn Stomach.undergo(edit self, thing: Thing) {
  claim @has_undergone(thing, old self)

  if thing.kind == :food {
    @contents.grow_by(min(thing.portions, capacity - @contents.size), thing)
  } else {
    @contents.remove_range(0, min(thing.portions, @contents.size))
  }
}
