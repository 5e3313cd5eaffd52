// What a vote, a hatching and a release leave in the save.
import json
import ../helpers/families { Sketch, heir, released, save_of, sketched, three_generations }
import ../saves/weeks { history_of }
import ./family { no_game }
import ./legacy { Legacy }

test "in any save, a vote or a hatching keeps the adults, and leaves the save sound" (
  sketches: [Sketch; 3],
  is_heir: Bool,
) {
  family = Family(sketched(sketches))
  hatched = Family(with_egg(family, "Egg", 1, is_heir))
  expect hatched.adults() == family.adults() and damage.of(hatched) is none
  expect hatched.latest().legacy
    == if is_heir { family.adults().last().map(parent => Legacy(parent)) } else { none }

  pet = family.latest().pet
  if pet.is_grown() { return }
  voted = Family(with_vote(family, pet.basket()[..2]))
  expect voted.lives[..voted.lives.size - 1] == family.lives[..family.lives.size - 1]
  expect voted.adults_before_latest() == family.adults() and damage.of(voted) is none
  expect voted.latest().episodes[..pet.turn] == family.latest().episodes
  expect voted.latest().pet.turn == pet.turn + 1
}

test "a released parent's week stays just as long as a descendant needs it" {
  [gerald, kit, pip] = three_generations() else panic("there are three")
  whole = Family(save_of([gerald, kit, pip]))
  first = Family(with_release(whole, 0))
  expect first.histories == [released(gerald), kit, pip] and first.adults() == [whole.lives[1]]

  both = Family(with_release(first, 0))
  expect both.histories == [released(gerald), released(kit), pip] and both.adults().is_empty()
  expect both.on_show() == whole.latest() and both.next_legacy() is none
  expect with_egg(both, "Egg", 2, false) == save_of([History { name: "Egg", seed: 2 }])
}

test "the last of a line takes its released ancestors with it" {
  [gerald, kit, _] = three_generations() else panic("there are three")
  (mabel, rumpus) = (history_of(:harmony), history_of(:quarrel))
  expect with_release(Family(save_of([mabel, released(gerald), kit, rumpus])), 1)
    == save_of([mabel, rumpus])
  expect with_release(Family(save_of([released(gerald), kit])), 0) == no_game
  expect Family(no_game).on_show() is none and damage.of(Family(no_game)) is none
}

test "a new heir is the child of the newest adult that's left, and not of a released one" {
  family = Family(save_of([history_of(:harmony), released(history_of(:quarrel)), heir("Kit")]))
  expect family.latest().legacy?.parent == "Rumpus" and family.next_legacy()?.parent == "Mabel"
  expect with_egg(family, "Pip", 1, true) == save_of([history_of(:harmony), heir("Pip")])
}

// The model is a plain list of adults, from which one is struck out.
test "releases in any order take just that adult, and keep no week that nobody needs" (
  lineage: [(u8, Bool); 5],
  is_last_young: Bool,
  picks: [u8; 5],
) {
  var sketches = lineage.map(((seed, is_heir)) => Sketch { seed, is_heir, flaw: none })
  if is_last_young { sketches[4].flaw = :young(3) }
  var family = Family(sketched(sketches))
  var album = family.adults()
  young = copy family.latest()
  for pick in picks[..album.size] {
    place = Int(pick) % album.size
    _ = album.remove(place)
    save = with_release(family, place)
    family = Family(json.decode<Save>(json.encode(save)))
    expect family.adults() == album and damage.of(family) is none
    shown: Life? = if is_last_young { some(young) } else { album.last() }
    expect family.on_show() == shown
    for i, history in family.histories {
      expect not history.is_released or save == no_game or family.histories[i + 1].is_heir
    }

    hatched = family.updated(with_egg(family, "Egg", 1, true))
    expect hatched.adults() == album
    expect hatched.latest().legacy == album.last().map(parent => Legacy(parent))
  }
}
