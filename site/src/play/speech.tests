// The speech bubbles and the talks.
import test_tabs { css, wait }
import ../helpers/browser { open_kit }
import ../helpers/keeper { hold_vote, set_out }
import ../helpers/reading { backers, face }

with test_tabs

test "each head speaks up for its wish, or against its fear" {
  tab = open_kit([[:thistle, :pepper]])
  set_out(tab, [:yarn, :drum])
  expect tab.texts(css(".bubble")) == [
    "Goat: A drum! You hit it with your head!",
    "Lion: Yarn. Must… remain… dignified… YARN!",
    "Snake: Not the drum! I hear with my bonesss!",
  ]
  expect face(tab, :goat) == "eager" and face(tab, :snake) == "scared"
}

test "the bubbles tell who won, who is sulking and who is owed" {
  tab = open_kit()
  hold_vote(tab, [:fish, :cabbage])
  expect tab.texts(css(".bubble")) == [
    "Goat: I want my own legs.",
    "Lion: A feast! I shall take the credit.",
    "Snake: It's only businesss.",
  ]

  tab.click("On to playtime")
  expect tab.texts(css(".bubble.goat")) == ["Goat: I'm fine. I SAID I'm fine."]
  expect tab.texts(css(".bubble.snake")) == ["Snake: About the fish, Lion. No rush. Yet."]
}

test "the talks play out a line at a time, and nothing is swallowed until they're over" {
  tab = open_kit()
  set_out(tab, [:fish, :cabbage])
  tab.click("Call the vote")
  expect tab.texts(css(".bubble")) == ["Lion: Goat! Back the fish, and a king owes you."]
  wait(2s)
  expect tab.texts(css(".bubble.goat")) == ["Goat: Give up my favorite? We're not that close."]
  wait(2s)
  expect tab.texts(css(".bubble")) == ["Lion: Snake! Back the fish, and a king owes you."]
  expect backers(tab, :fish) == [:lion]
  wait(2s)
  expect tab.texts(css(".bubble.snake")) == ["Snake: Sssold. Sign here."]
  expect backers(tab, :fish) == [:lion, :snake]
  expect tab.count(css(".talks p")) == 4 and tab.count(css(".belly [data-thing]")) == 1
  wait(2s)
  expect tab.is_focused("On to playtime") and tab.count(css(".belly [data-thing]")) == 3
}

test "a head that calls in a favor says what it was for" {
  tab = open_kit([[:fish, :cabbage], [:drum, :pond]])
  set_out(tab, [:thistle, :pepper])
  tab.click("Call the vote")
  wait(2s)
  expect tab.texts(css(".talks p"))
    == ["Snake: Lion, your debt for the fish is due.", "Lion: A lion keeps his word. Sadly."]
}

test "talks that are skipped don't come back over the next vote" {
  tab = open_kit()
  hold_vote(tab, [:fish, :cabbage])
  tab.click("On to playtime")
  wait(3s)
  expect tab.is_visible("Butterfly") and tab.count(css(".talks")) == 0
}

test "a head that repays one favor of two doesn't say that it's even" {
  tab = open_kit([
    [:cabbage, :thistle],
    [:pond, :yarn],
    [:pepper, :thistle],
    [:roof, :urn, :haystack],
    [:mouse, :thistle, :steak],
    [:flute, :pond],
  ])
  set_out(tab, [:egg, :steak, :boot])
  tab.click("Call the vote")
  wait(2s)
  expect tab.texts(css(".bubble.lion")) == ["Lion: So be it. That is one repaid."]
  wait(2s)
  expect tab.count(css(".debt.lion [data-thing]")) == 1
}
