// Chimeras and saves for other tests. Most answers are worked out by hand for the egg with seed 1,
// which has the usual loves and fears, and likes these:
//
//   Lion   egg, boot, cabbage       drum, flute       haystack, hammock
//   Goat   cream, egg, pepper       flute, pond       box, cave
//   Snake  thistle, cabbage, steak  butterfly, yarn   haystack, roof
import format { Flat }
import json
import ../rules/calendar { Turn }
import ../rules/family { Save }
import ../rules/life { History }
import ../rules/things { Thing }
import ../saves/weeks { Week, history_of }
import ./robot

// The oldest comes first.
pub fn save_of(histories: [History]) -> Save {
  last = histories.size - 1
  Save { latest: Flat(histories[last]), earlier: histories[..last] }
}

pub fn text_of(histories: [History]) -> Text { json.encode(save_of(histories)) }

// The chimera as it was saved after that many votes.
pub fn after_votes(history: History, votes: Int) -> History {
  History { ..history, offers: history.offers[..votes].list() }
}

// Mabel, with one vote to go.
pub fn nearly_grown_mabel() -> History { after_votes(history_of(:harmony), 27) }
pub fn mabels_last_vote() -> List<Thing> { history_of(:harmony).offers[27] }

pub fn wild_kit(offers: List<List<Thing>> = []) -> History {
  History { name: "Kit", seed: 1, offers }
}

pub fn heir(name: Str, offers: List<List<Thing>> = []) -> History {
  History { name, seed: 1, offers, is_heir: true }
}

pub const pips_votes: List<List<Thing>> = [
  [:cabbage, :thistle],
  [:butterfly, :yarn],
  [:fish, :thistle],
  [:roof, :cave],
  [:steak, :cream],
]

// Gerald, its heir Kit, and Kit's heir Pip, who has had this many votes.
pub fn three_generations(votes: Size = 5) -> List<History> {
  kit = heir("Kit", offers: robot.set_out_first_two("Kit", 1).offers)
  [history_of(:go_between), kit, heir("Pip", offers: pips_votes[..votes].list())]
}

// Rumpus, and its heir Pip at its first playtime, whose Lion fears both the flute and the pond.
pub fn rumpus_and_scared_pip() -> List<History> {
  pip = History { name: "Pip", seed: 3, offers: [[:steak, :boot, :egg]], is_heir: true }
  [history_of(:quarrel), pip]
}

// "No. 1" to "No. 100", each of which is the heir of the one before.
pub fn line_of_100() -> List<History> {
  weeks = Week.all.map(history_of)
  List.filled_by(100, i => History { ..weeks[i % 5], name: "No. {i + 1}", is_heir: i > 0 })
}

// Mabel, Quorum, Gerald, Zoë and Rumpus, and then a young wild one.
pub fn five_and_kit() -> List<History> {
  Week.all.map(history_of) + [wild_kit(offers: [[:fish, :pepper]])]
}

// One chimera in a save that may have been edited by hand.
pub data Sketch { seed: u8, is_heir: Bool, flaw: Flaw?, is_released: Bool = false }

pub type Flaw = young(Turn) | bad_vote(Turn)

pub fn Sketch.history(self) -> History {
  var history = History {
    ..robot.set_out_first_two("No. {@seed}", @seed),
    is_heir: @is_heir,
    is_released: @is_released,
  }

  match @flaw {
    some(:young(turn)) => history.offers.truncate(turn)
    some(:bad_vote(turn)) => history.offers.insert(turn, [:fish, :yarn])
    none => {}
  }

  history
}

pub fn sketched(sketches: [Sketch]) -> Save { save_of(sketches.map(sketch => sketch.history())) }

pub fn released(history: History) -> History { History { ..history, is_released: true } }
