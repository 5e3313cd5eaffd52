import ../helpers/families { heir, save_of, three_generations }
import ../helpers/robot
import ../saves/weeks { Week, history_of }
import ./calendar

fn names(lives: [Life]) -> List<Text> { lives.map(life => life.name) }

test "a save from before there were families is one wild chimera, and is written as it was" {
  week = each(Week.all)
  save = json.decode<Save>(week.save())
  expect Family(save).adults() == [history_of(week).replay()] and Family(save).damage() is none
  expect json.encode(save) == week.save()
}

test "an heir inherits from the adult before it, and a wild egg from nobody" {
  histories = [history_of(:harmony), history_of(:quarrel), heir("Kit")]
  family = Family(json.decode<Save>(json.encode(save_of(histories))))
  expect family.lives.map(life => life.legacy?.parent else "-") == ["-", "-", "Rumpus"]
  expect names(family.adults()) == ["Mabel", "Rumpus"]
}

test "an heir whose parent was edited away is wild" {
  expect Family(save_of([heir("Kit")])).latest() == History { name: "Kit", seed: 1 }.replay()
}

test "a replay stops at a bad vote, even one that comes after a whole week" {
  var histories = three_generations()
  histories[0].offers.push([:fish, :cabbage])
  family = Family(save_of(histories))
  expect names(family.adults()) == ["Gerald"] and family.damage() == :cut_short(28, 62, 2)
  expect family.with_egg("Kit", 1, true) == save_of([history_of(:go_between), heir("Kit")])
}

test "a replay stops at an earlier chimera that isn't grown, though no vote is lost" {
  family = Family(save_of([heir("Kit", offers: [[:fish, :cabbage]]), heir("Pip")]))
  expect names(family.lives) == ["Kit"] and family.damage() == :cut_short(1, 1, 1)
}

// One chimera in a save that may have been edited by hand.
data Sketch { seed: u8, is_heir: Bool, flaw: Flaw?, is_released: Bool = false }
type Flaw = young(calendar.Turn) | bad_vote(calendar.Turn)

fn Sketch.history(self) -> History {
  var history = History {
    ..robot.set_out_first_two("No. {@seed}", @seed),
    is_heir: @is_heir,
    is_released: @is_released,
  }

  match @flaw {
    some(:young(turn)) => history.offers.truncate(turn)
    some(:bad_vote(turn)) => history.offers.insert(turn, [:fish, :yarn])
    none => {}
  }

  history
}

fn sketched(sketches: [Sketch]) -> Save { save_of(sketches.map(sketch => sketch.history())) }

test "in any save, a vote or a hatching keeps the adults, and leaves the save sound" (
  sketches: [Sketch; 3],
  is_heir: Bool,
) {
  family = Family(sketched(sketches))
  hatched = Family(family.with_egg("Egg", 1, is_heir))
  expect hatched.adults() == family.adults() and hatched.damage() is none
  expect hatched.latest().legacy
    == if is_heir { family.adults().last().map(parent => Legacy(parent)) } else { none }

  pet = family.latest().pet
  if pet.is_grown() { return }
  voted = Family(family.with_vote(pet.basket()[..2]))
  expect voted.lives[..voted.lives.size - 1] == family.lives[..family.lives.size - 1]
  expect voted.adults_before_latest() == family.adults() and voted.damage() is none
  expect voted.latest().episodes[..pet.turn] == family.latest().episodes
  expect voted.latest().pet.turn == pet.turn + 1
}

test "a family that's updated is the one that a whole replay gives" (
  sketches: [Sketch; 3],
  other: Sketch,
) {
  family = Family(sketched(sketches))
  for changed in 0..=3 {
    for rest in [changed, min(changed + 1, 3), 3] {
      save = sketched(sketches[..changed].list() + [other] + sketches[rest..].list())
      expect family.updated(save) == Family(save)
    }
  }

  expect family.updated(sketched(sketches[..1])) == Family(sketched(sketches[..1]))
}

fn released(history: History) -> History { History { ..history, is_released: true } }

test "a released parent's week stays just as long as a descendant needs it" {
  [gerald, kit, pip] = three_generations() else panic("there are three")
  whole = Family(save_of([gerald, kit, pip]))
  first = Family(whole.with_release(0))
  expect first.histories == [released(gerald), kit, pip] and first.adults() == [whole.lives[1]]

  both = Family(first.with_release(0))
  expect both.histories == [released(gerald), released(kit), pip] and both.adults().is_empty()
  expect both.on_show() == whole.latest() and both.next_legacy() is none
  expect both.with_egg("Egg", 2, false) == save_of([History { name: "Egg", seed: 2 }])
}

test "the last of a line takes its released ancestors with it" {
  [gerald, kit, _] = three_generations() else panic("there are three")
  (mabel, rumpus) = (history_of(:harmony), history_of(:quarrel))
  expect Family(save_of([mabel, released(gerald), kit, rumpus])).with_release(1)
    == save_of([mabel, rumpus])
  expect Family(save_of([released(gerald), kit])).with_release(0) == no_game
  expect Family(no_game).on_show() is none and Family(no_game).damage() is none
}

test "a new heir is the child of the newest adult that's left, and not of a released one" {
  family = Family(save_of([history_of(:harmony), released(history_of(:quarrel)), heir("Kit")]))
  expect family.latest().legacy?.parent == "Rumpus" and family.next_legacy()?.parent == "Mabel"
  expect family.with_egg("Pip", 1, true) == save_of([history_of(:harmony), heir("Pip")])
}

test "a released chimera isn't shown even if the replay stops at it" {
  var rumpus = released(history_of(:quarrel))
  rumpus.offers[2] = [:yarn, :drum]
  family = Family(save_of([history_of(:harmony), rumpus, heir("Kit")]))
  expect family.on_show()?.name == "Mabel" and family.damage() == :cut_short(30, 56, 1)
}

// The model is a plain list of adults, from which one is struck out.
test "releases in any order take just that adult, and keep no week that nobody needs" (
  lineage: [(u8, Bool); 5],
  is_last_young: Bool,
  picks: [u8; 5],
) {
  var sketches = lineage.map(((seed, is_heir)) => Sketch { seed, is_heir, flaw: none })
  if is_last_young { sketches[4].flaw = :young(3) }
  var family = Family(sketched(sketches))
  var album = family.adults()
  young = copy family.latest()
  for pick in picks[..album.size] {
    place = Int(pick) % album.size
    _ = album.remove(place)
    save = family.with_release(place)
    family = Family(json.decode<Save>(json.encode(save)))
    expect family.adults() == album and family.damage() is none
    shown: Life? = if is_last_young { some(young) } else { album.last() }
    expect family.on_show() == shown
    for i, history in family.histories {
      expect not history.is_released or save == no_game or family.histories[i + 1].is_heir
    }

    hatched = family.updated(family.with_egg("Egg", 1, true))
    expect hatched.adults() == album
    expect hatched.latest().legacy == album.last().map(parent => Legacy(parent))
  }
}
