// How well each two heads get on.
import ./heads { Head }

pub const full_trust = 20
const trust_at_hatching = 4

// Friends will face a fear for each other, or give up something that they love.
pub const friendship = 10

pub type Level = Int where 0 <= it <= full_trust

pub table Pair | first: Head | second: Head | outsider: Head {
  lion_goat    | :lion       | :goat        | :snake
  lion_snake   | :lion       | :snake       | :goat
  goat_snake   | :goat       | :snake       | :lion
}

pub fn Pair.between(a: Head, b: Head) -> Pair {
  require a != b
  claim result.has(a) and result.has(b)

  if a != :snake and b != :snake { return :lion_goat }
  if a != :goat and b != :goat { :lion_snake } else { :goat_snake }
}

pub fn Pair.has(self, head: Head) -> Bool { head == @first or head == @second }
pub fn Pair.title(self) -> Text { "{@first.title} and {@second.title}" }

pub type Trust { levels: [Level; 3] }

pub fn Trust.new() -> Trust { Trust { levels: [trust_at_hatching; 3] } }

pub fn Trust.level(self, pair: Pair) -> Level { @levels[Int(pair)] }
pub fn Trust.are_friends(self, pair: Pair) -> Bool { @level(pair) >= friendship }
pub fn Trust.weakest(self) -> Level { min(@levels[0], min(@levels[1], @levels[2])) }

// Children rebel, so an heir's pairs start at half of what these lack.
pub fn Trust.rebelled(self) -> Trust {
  claim every pair: Pair { result.level(pair) == (20 - @level(pair)) / 2 }

  var heirs = self
  for edit level in heirs.levels { level = (full_trust - level) / 2 }
  heirs
}

pub fn Trust.add(edit self, pair: Pair, change: Int) {
  @levels[Int(pair)] = (@level(pair) + change).clamp(0, full_trust)
}

test "trust stays within its bounds, and each pair has its own" {
  var trust = Trust()
  trust.add(Pair.between(:goat, :lion), 99)
  trust.add(Pair.between(:snake, :goat), -99)
  expect Pair.all.map(pair => trust.level(pair)) == [20, 4, 0]
}
