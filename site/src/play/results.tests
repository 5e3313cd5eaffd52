// What a result lists, and that it accounts for the figures in the Trust panel.
import test_tabs { BrowserTab, css }
import ../helpers/browser { open_kit }
import ../helpers/keeper { hold_vote, set_out }
import ../helpers/reading { headline, hint, notes, trust }
import ../rules/things { Thing }

with test_tabs

const close_friends: List<List<Thing>> = [
  [:fish, :pepper],
  [:butterfly, :yarn],
  [:fish, :pepper],
  [:roof, :urn],
  [:steak, :mouse],
]

test "a pair that runs into 20 gets a line, and those that land exactly on 0 get none" {
  tab = open_kit(close_friends)
  expect trust(tab) == "19 2 2"
  hold_vote(tab, [:yarn, :drum])
  expect trust(tab) == "20 0 0"
  expected: List<Text> = [
    "Goat calls in a favor, and Lion pays up. +3 trust",
    "Snake is dragged into a fear, and sulks at Lion and Goat. −2 trust",
    "Lion and Goat stop at 20 (+1).",
  ]
  expect notes(tab) == expected

  tab.reload()
  tab.click("Diary")
  expect tab.texts(css(".entry:first-of-type li")) == expected
}

test "a pair at 20 whose gain outweighs its loss doesn't change" {
  tab = open_kit(close_friends + [[:yarn, :pond]])
  expect trust(tab) == "20 2 2"
  hold_vote(tab, [:steak, :boot])
  expect trust(tab) == "20 1 1"
  expect tab.texts(css(".notes b")) == ["+3 trust", "−1 trust"]
  expect stop_lines(tab) == ["Lion and Goat stop at 20 (no change)."]
}

fn stop_lines(tab: BrowserTab) -> List<Text> {
  notes(tab).filter(note => note.contains(" stop at "))
}

test "a pair at 0 has nothing left to lose" {
  tab = open_kit([[:thistle, :cabbage], [:butterfly, :drum, :pond]])
  expect trust(tab) == "0 2 3"
  hold_vote(tab, [:fish, :thistle])
  expect trust(tab) == "0 4 2"
  expect stop_lines(tab) == ["Lion and Goat stop at 0 (no change)."]
}

test "a vote that all three are glad of warms every pair, and one with no deeds says so" {
  tab = open_kit()
  expect hint(tab).starts_with("Pick two or three things to set out.")
  set_out(tab, [:cabbage])
  expect hint(tab).starts_with("Pick at least one more.")
  hold_vote(tab, [:thistle])
  expect notes(tab) == ["All three wanted the same thing, which warms every pair. +1 trust"]
  expect trust(tab) == "5 5 5"

  tab.click("On to playtime")
  hold_vote(tab, [:yarn, :butterfly])
  expect headline(tab) == "It's the yarn, by 3 votes to 0."
  expect notes(tab) == ["No deals, and no hard feelings."]
  expect trust(tab) == "5 5 5"
}

test "one vote can end a sulk, start another and run the stomach dry" {
  tab = open_kit([[:thistle, :cabbage]])
  expect hint(tab).ends_with("Lion won't give way until it gets something it likes.")
  hold_vote(tab, [:butterfly, :drum])
  expect notes(tab) == [
    "Lion enjoys it, and stops sulking.",
    "Goat is dragged into a fear, and sulks at Lion and Snake. −2 trust",
    "The stomach runs dry. Hunger sours every pair. −1 trust",
  ]
  expect trust(tab) == "0 2 1" and tab.is_visible("0 of 6 full")
}
