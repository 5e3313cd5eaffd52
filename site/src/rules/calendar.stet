// The week in which a chimera grows up.
import ./things { Kind }

pub const days = 7

pub table Occasion | title: Str  | kind: Kind {
  breakfast        | "Breakfast" | :food
  playtime         | "Playtime"  | :game
  supper           | "Supper"    | :food
  bedtime          | "Bedtime"   | :bed
}

pub const turns: Int = days * Occasion.all.size

// The number of votes that have been held.
pub type Turn = Int where 0 <= it <= turns

pub fn day(turn: Turn) -> Int { turn / Occasion.all.size + 1 }
pub fn occasion(turn: Turn) -> Occasion { Occasion.all[turn % Occasion.all.size] }

pub type Age = hatchling | cub | adolescent | adult

pub fn age(turn: Turn) -> Age {
  match day(turn) {
    1..=2 => :hatchling
    3..=4 => :cub
    5..=7 => :adolescent
    else => :adult
  }
}

expect [7, 8, 15, 16, 27, 28].map(turn => age(turn))
  == [:hatchling, :cub, :cub, :adolescent, :adolescent, :adult]
