import ../helpers/robot
import ../saves/weeks { Week, history_of }
import ./pet { Pet }

fn legacy_of(week: Week) -> Legacy { Legacy(history_of(week).replay()) }
fn levels(trust: Trust) -> List<Int> { Pair.all.map(pair => Int(trust.level(pair))) }

test "children rebel against the trust that their parents had" {
  expect Week.all.map(week => levels(legacy_of(week).trust))
    == [[0, 0, 0], [0, 3, 3], [7, 1, 0], [10, 0, 10], [9, 10, 7]]
}

test "an heir is born without the fears that its parent got over, and likes those things" {
  heir = Pet(1, legacy: legacy_of(:committee))
  expect Head.all.map(head => heir.mind(head).fears) == [[:mouse, :pond], [], [:boot, :drum]]
  expect [Thing.steak, Thing.butterfly, Thing.urn].all(
    thing => heir.mind(:goat).feeling(thing) == :likes
  )
}

test "a new fear overrides the egg's likes, and one ordeal isn't enough for one" {
  legacy = legacy_of(:quarrel)
  expect legacy.new_fears == PerHead { lion: some(:flute), goat: some(:box), snake: none }
  expect Pet(1).mind(:lion).feeling(:flute) == :likes
  expect Pet(1, legacy: legacy).mind(:lion).feeling(:flute) == :fears
}

test "the commonest ordeal becomes a fear, and between equals, the one that happened last" {
  expect worst([]) is none and worst([:fish, :cave, :yarn]) is none
  expect worst([:fish, :fish, :fish, :cave, :cave]) == Thing.fish
  expect worst([:fish, :cave, :cave, :fish, :yarn]) == Thing.fish
  expect legacy_of(:left_out).new_fears.goat == Thing.cave
}

test "an unpaid favor keeps the name of the ancestor that earned it" {
  kit = robot.set_out_first_two("Kit", 1).replay(legacy: legacy_of(:go_between))
  expect Legacy(kit).ledger.favors == [
    Favor { debtor: :goat, creditor: :snake, thing: :drum, ancestor: "Gerald" },
    Favor { debtor: :lion, creditor: :snake, thing: :box, ancestor: "Kit" },
    Favor { debtor: :goat, creditor: :snake, thing: :crag, ancestor: "Kit" },
    Favor { debtor: :lion, creditor: :snake, thing: :box, ancestor: "Kit" },
  ]
}

// This goes by the sulks that the keeper was told of, and not by the ballots.
fn slow_new_fear(parent: Life, head: Head) -> Thing? {
  var tallies = Map<Thing, (Int, Int)>()
  for turn, episode in parent.episodes {
    if episode.effects.any(effect => effect is :outvoted(loser, _, false) and loser == head)
        and episode.vote.winner is some(thing) {
      tallies[thing] = ((tallies.get(thing) else (0, 0)).0 + 1, turn)
    }
  }

  commonest = try tallies.keys().max_by(thing => tallies[thing])
  if tallies[commonest].0 >= 2 { commonest } else { none }
}

test "for generations, an heir is the wild egg with its seed, but for what it inherits" (
  seeds: [Int; 5],
) {
  var parent = robot.raise(seeds[0], :careless).replay()
  for seed in seeds[1..] {
    legacy = Legacy(parent)
    (heir, wild) = (Pet(seed, legacy: legacy), Pet(seed))
    for head in Head.all {
      gained = slow_new_fear(parent, head)
      for thing in Thing.all {
        expect heir.mind(head).feeling(thing)
          == if parent.pet.mind(head).feeling(thing) == :fears or gained == thing {
            :fears
          } else if thing.feared_by == head {
            :likes
          } else {
            wild.mind(head).feeling(thing)
          }
      }
    }

    expect heir.stomach == wild.stomach and heir.council.waits == wild.council.waits
    parent = robot.raise(seed, :careless).replay(legacy: legacy)
    expect parent.pet.is_grown()
  }
}

test "a usual fear that was got over stays gone, and liked, in later generations" {
  kit = robot.set_out_first_two("Kit", 1).replay(legacy: legacy_of(:go_between))
  goat = Pet(1, legacy: Legacy(kit)).mind(:goat)
  expect goat.fears == [:steak, :fish]
  expect goat.feeling(:butterfly) == :likes and goat.feeling(:urn) == :likes
}
