// A result accounts for the figures in the Trust panel.
import test_tabs { BrowserTab, css }
import ./helpers/browser { open_kit }
import ./helpers/keeper { hold_vote }
import ./helpers/reading { notes, trust }
import ./rules/things { Thing }

with test_tabs

const close_friends: List<List<Thing>> = [
  [:fish, :pepper],
  [:butterfly, :yarn],
  [:fish, :pepper],
  [:roof, :urn],
  [:steak, :mouse],
]

test "a pair that runs into 20 gets a line, and those that land exactly on 0 get none" {
  tab = open_kit(close_friends)
  expect trust(tab) == "19 2 2"
  hold_vote(tab, [:yarn, :drum])
  expect trust(tab) == "20 0 0"
  expected: List<Text> = [
    "Goat calls in a favor, and Lion pays up. +3 trust",
    "Snake is dragged into a fear, and sulks at Lion and Goat. −2 trust",
    "Lion and Goat stop at 20 (+1).",
  ]
  expect notes(tab) == expected

  tab.reload()
  tab.click("Diary")
  expect tab.texts(css(".entry:first-of-type li")) == expected
}

test "a pair at 20 whose gain outweighs its loss doesn't change" {
  tab = open_kit(close_friends + [[:yarn, :pond]])
  expect trust(tab) == "20 2 2"
  hold_vote(tab, [:steak, :boot])
  expect trust(tab) == "20 1 1"
  expect tab.texts(css(".notes b")) == ["+3 trust", "−1 trust"]
  expect stop_lines(tab) == ["Lion and Goat stop at 20 (no change)."]
}

fn stop_lines(tab: BrowserTab) -> List<Text> {
  notes(tab).filter(note => note.contains(" stop at "))
}

test "a pair at 0 has nothing left to lose" {
  tab = open_kit([[:thistle, :cabbage], [:butterfly, :drum, :pond]])
  expect trust(tab) == "0 2 3"
  hold_vote(tab, [:fish, :thistle])
  expect trust(tab) == "0 4 2"
  expect stop_lines(tab) == ["Lion and Goat stop at 0 (no change)."]
}

test "the rules say where trust ends" {
  tab = open_kit()
  tab.click("How to play")
  expect tab.has_text(css("dialog"), "Trust runs from 0 to 20")
}
