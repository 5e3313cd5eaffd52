// What one head thinks of things.
import ./things { Thing }

// These run from worst to best.
pub type Feeling = fears | dislikes | likes | loves

pub fn Feeling.is_glad(self) -> Bool { self is :likes | :loves }

// A head dislikes whatever is in none of its lists.
pub data Mind {
  loves: List<Thing> = [],
  likes: List<Thing> = [],
  fears: List<Thing> = [],
  is_awake: Bool = true,
  is_sulking: Bool = false,
}

pub fn Mind.feeling(self, thing: Thing) -> Feeling {
  claim (result == :fears) == @fears.has(thing)
  claim (result == :loves) == (@loves.has(thing) and not @fears.has(thing))
  claim (result == :dislikes) == not (@loves + @likes + @fears).has(thing)

  if @fears.has(thing) { return :fears }
  if @loves.has(thing) { return :loves }
  if @likes.has(thing) { :likes } else { :dislikes }
}

pub fn Mind.prefers(self, thing: Thing, other: Thing) -> Bool {
  claim result == match @feeling(other) {
    :fears => @feeling(thing) != :fears
    :dislikes => @feeling(thing) is :likes | :loves
    :likes => @feeling(thing) == :loves
    :loves => false
  }

  Int(@feeling(thing)) > Int(@feeling(other))
}

// What the head would vote for if it were left alone. Between equals, it's the first one set out.
pub fn Mind.wish(self, offers: [Thing]) -> Thing? {
  claim (result is none) == (not @is_awake or offers.all(offer => @fears.has(offer)))
  claim if result is some(wish) { offers.has(wish) and not @fears.has(wish) }
  claim if result is some(wish) {
    every offer in offers { not @prefers(offer, wish) }
  }

  claim if result is some(wish) {
    offers.first_where(offer => @feeling(offer) == @feeling(wish)) == wish
  }

  if not @is_awake { return none }
  if @first_that(:loves, offers) is some(thing) { return thing }
  if @first_that(:likes, offers) is some(thing) { return thing }
  @first_that(:dislikes, offers)
}

fn Mind.first_that(self, feeling: Feeling, offers: [Thing]) -> Thing? {
  offers.first_where(offer => @feeling(offer) == feeling)
}

pub fn Mind.get_over(edit self, thing: Thing) {
  claim every other: Thing {
    @fears.has(other) == (old @fears.has(other) and other != thing)
  }

  @fears.retain(fear => fear != thing)
  @likes.push(thing)
}

// The same mind, born with these fears in place of its own. It likes what it's spared.
pub fn Mind.with_fears(self, fears: [Thing]) -> Mind {
  claim result.fears == fears and result.loves == @loves
  claim result.is_awake == @is_awake and result.is_sulking == @is_sulking
  claim every thing: Thing {
    result.likes.has(thing) == ((@likes.has(thing) or @fears.has(thing)) and not fears.has(thing))
  }

  Mind { ..self, fears, likes: (@likes + @fears).filter(thing => not fears.has(thing)) }
}
