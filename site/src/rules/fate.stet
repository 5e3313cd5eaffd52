// What kind of adult the chimera turns out to be.
import ./heads { Head }
import ./trust { Pair, Trust }

// With this much trust in every pair, the heads can beat their wings in time.
pub const flying_trust = 15

pub type Fate =
  | harmony
  | committee
  | go_between(Head)  // It's friends with both of the others, who aren't friends with each other.
  | left_out(Head)    // Only the other two are friends.
  | quarrel

pub fn of(trust: Trust) -> Fate {
  claim (result == :harmony) == every pair: Pair { trust.level(pair) >= flying_trust }

  if Pair.all.all(pair => trust.level(pair) >= flying_trust) { return :harmony }
  friends = Pair.all.filter(pair => trust.are_friends(pair))
  strangers = Pair.all.filter(pair => not trust.are_friends(pair))
  if strangers is [pair] { return :go_between(pair.outsider) }
  if friends is [pair] { return :left_out(pair.outsider) }
  if friends.is_empty() { :quarrel } else { :committee }
}
