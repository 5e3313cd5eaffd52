// Chimeras and saves for other tests. Most answers are worked out by hand for the egg with seed 1,
// which has the usual loves and fears, and likes these:
//
//   Lion   egg, boot, cabbage       drum, flute       haystack, hammock
//   Goat   cream, egg, pepper       flute, pond       box, cave
//   Snake  thistle, cabbage, steak  butterfly, yarn   haystack, roof
import format { Flat }
import json
import ../rules/family { Save }
import ../rules/life { History }
import ../rules/things { Thing }
import ../saves/weeks { Week }
import ./robot

// The oldest comes first.
pub fn save_of(histories: [History]) -> Save {
  last = histories.size - 1
  Save { latest: Flat(histories[last]), earlier: histories[..last] }
}

pub fn text_of(histories: [History]) -> Text { json.encode(save_of(histories)) }

pub fn history_of(week: Week) -> History { json.decode<History>(week.save()) }

pub fn wild_kit(offers: List<List<Thing>> = []) -> History {
  History { name: "Kit", seed: 1, offers }
}

pub fn heir(name: Str, offers: List<List<Thing>> = []) -> History {
  History { name, seed: 1, offers, is_heir: true }
}

pub const pips_votes: List<List<Thing>> = [
  [:cabbage, :thistle],
  [:butterfly, :yarn],
  [:fish, :thistle],
  [:roof, :cave],
  [:steak, :cream],
]

// Gerald, its heir Kit, and Kit's heir Pip, who has had this many votes.
pub fn three_generations(votes: Size = 5) -> List<History> {
  kit = heir("Kit", offers: robot.set_out_first_two("Kit", 1).offers)
  [history_of(:go_between), kit, heir("Pip", offers: pips_votes[..votes].list())]
}
