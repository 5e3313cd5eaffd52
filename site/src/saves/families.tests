// Saves with several chimeras, for other tests.
import format { Flat }
import json
import ../rules/family { Save }
import ../rules/life { History }
import ../rules/robot
import ../rules/things { Thing }
import ./weeks { Week }

// The oldest comes first.
pub fn save_of(histories: [History]) -> Save {
  last = histories.size - 1
  Save { latest: Flat(histories[last]), earlier: histories[..last] }
}

pub fn history_of(week: Week) -> History { json.decode<History>(week.save()) }

pub fn heir(name: Str, offers: List<List<Thing>> = []) -> History {
  History { name, seed: 1, offers, is_heir: true }
}

pub const pips_votes: List<List<Thing>> = [
  [:cabbage, :thistle],
  [:butterfly, :yarn],
  [:fish, :thistle],
  [:roof, :cave],
  [:steak, :cream],
]

// Gerald, its heir Kit, and Kit's heir Pip, who has had this many votes.
pub fn three_generations(votes: Size = 5) -> List<History> {
  kit = heir("Kit", offers: robot.set_out_first_two("Kit", 1).offers)
  [history_of(:go_between), kit, heir("Pip", offers: pips_votes[..votes].list())]
}
