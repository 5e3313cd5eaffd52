// Everything that a keeper can tempt a chimera with.
import json { Json }
import ./heads { Head }

pub type Kind = food | game | bed

pub type Portions = Int where 1 <= it <= 3

// A food puts its portions into the stomach, and a game or a night in bed uses them up. Every
// chimera is born with the same loves and fears.
pub table Thing | title: Str    | kind: Kind | portions: Portions | loved_by: Head | feared_by: Head? {
  steak         | "Steak"       | :food      | 3                  | :lion          | some(:goat)
  fish          | "Fish"        | :food      | 2                  | :lion          | none
  cream         | "Cream"       | :food      | 1                  | :lion          | none
  boot          | "Old boot"    | :food      | 3                  | :goat          | some(:snake)
  cabbage       | "Cabbage"     | :food      | 2                  | :goat          | none
  thistle       | "Thistle"     | :food      | 1                  | :goat          | none
  egg           | "Giant egg"   | :food      | 3                  | :snake         | none
  mouse         | "Sugar mouse" | :food      | 2                  | :snake         | some(:lion)
  pepper        | "Hot pepper"  | :food      | 1                  | :snake         | none
  butterfly     | "Butterfly"   | :game      | 3                  | :lion          | some(:goat)
  yarn          | "Yarn"        | :game      | 1                  | :lion          | none
  crag          | "Crag"        | :game      | 3                  | :goat          | none
  drum          | "Drum"        | :game      | 2                  | :goat          | some(:snake)
  pond          | "Pond"        | :game      | 2                  | :snake         | some(:lion)
  flute         | "Flute"       | :game      | 1                  | :snake         | none
  box           | "Box"         | :bed       | 2                  | :lion          | none
  cave          | "Cave"        | :bed       | 2                  | :lion          | some(:snake)
  haystack      | "Haystack"    | :bed       | 2                  | :goat          | none
  roof          | "Roof"        | :bed       | 2                  | :goat          | some(:lion)
  hammock       | "Hammock"     | :bed       | 2                  | :snake         | none
  urn           | "Urn"         | :bed       | 2                  | :snake         | some(:goat)
}

pub Thing is Json

claim every thing: Thing { thing.feared_by != some(thing.loved_by) }

// The thing as it's named in the middle of a sentence, such as "the old boot".
pub fn Thing.noun(self) -> Text { "the {@title.lower_ascii()}" }

test "no head is favored by what there is to love and fear" {
  for head in Head.all {
    for kind in Kind.all {
      things = Thing.all.filter(thing => thing.kind == kind)
      expect things.count(thing => thing.loved_by == head) * 3 == things.size
      expect things.count(thing => thing.feared_by == head) == 1
    }
  }
}
