import ../helpers/families { Sketch, heir, released, save_of, sketched, three_generations }
import ../saves/weeks { Week, history_of }
import ./damage
import ./edits

fn names(lives: [Life]) -> List<Text> { lives.map(life => life.name) }

test "a save from before there were families is one wild chimera, and is written as it was" {
  week = each(Week.all)
  save = json.decode<Save>(week.save())
  expect Family(save).adults() == [history_of(week).replay()] and damage.of(Family(save)) is none
  expect json.encode(save) == week.save()
}

test "an heir inherits from the adult before it, and a wild egg from nobody" {
  histories = [history_of(:harmony), history_of(:quarrel), heir("Kit")]
  family = Family(json.decode<Save>(json.encode(save_of(histories))))
  expect family.lives.map(life => life.legacy?.parent else "-") == ["-", "-", "Rumpus"]
  expect names(family.adults()) == ["Mabel", "Rumpus"]
}

test "an heir whose parent was edited away is wild" {
  expect Family(save_of([heir("Kit")])).latest() == History { name: "Kit", seed: 1 }.replay()
}

test "a replay stops at a bad vote, even one that comes after a whole week" {
  var histories = three_generations()
  histories[0].offers.push([:fish, :cabbage])
  family = Family(save_of(histories))
  expect names(family.adults()) == ["Gerald"] and damage.of(family) == :cut_short(28, 62, 2)
  expect edits.with_egg(family, "Kit", 1, true) == save_of([history_of(:go_between), heir("Kit")])
}

test "a replay stops at an earlier chimera that isn't grown, though no vote is lost" {
  family = Family(save_of([heir("Kit", offers: [[:fish, :cabbage]]), heir("Pip")]))
  expect names(family.lives) == ["Kit"] and damage.of(family) == :cut_short(1, 1, 1)
}

test "a family that's updated is the one that a whole replay gives" (
  sketches: [Sketch; 3],
  other: Sketch,
) {
  family = Family(sketched(sketches))
  for changed in 0..=3 {
    for rest in [changed, min(changed + 1, 3), 3] {
      save = sketched(sketches[..changed].list() + [other] + sketches[rest..].list())
      expect family.updated(save) == Family(save)
    }
  }

  expect family.updated(sketched(sketches[..1])) == Family(sketched(sketches[..1]))
}

test "a released chimera isn't shown even if the replay stops at it" {
  var rumpus = released(history_of(:quarrel))
  rumpus.offers[2] = [:yarn, :drum]
  family = Family(save_of([history_of(:harmony), rumpus, heir("Kit")]))
  expect family.on_show()?.name == "Mabel" and damage.of(family) == :cut_short(30, 56, 1)
}
