// The day's plan.
import test_tabs { css }
import ../helpers/browser { open_kit }
import ../helpers/keeper { hold_vote, set_out }
import ../helpers/reading { face, occasion }

with test_tabs

test "the day moves on only when the keeper does" {
  tab = open_kit()
  hold_vote(tab, [:fish, :cabbage])
  expect occasion(tab) == "Breakfast"
  expect tab.count(css(".meadow.breakfast")) == 1
  tab.click("On to playtime")
  expect occasion(tab) == "Playtime"
  expect tab.count(css(".meadow.playtime")) == 1
}

test "the day's plan tells of a nap, and the napping head has no vote" {
  tab = open_kit([
    [:fish, :cabbage],
    [:drum, :pond],
    [:thistle, :pepper],
    [:haystack, :roof],
    [:cream, :thistle],
    [:flute, :yarn],
  ])
  expect tab.texts(css(".today p")) == ["Day 2 of 7 Kit the hatchling"]
  expect tab.texts(css(".today li")) == ["Breakfast", "Playtime", "Supper Snake naps", "Bedtime"]
  set_out(tab, [:egg, :boot])
  expect face(tab, :snake) == "asleep" and tab.count(css("[data-head=snake]")) == 0
  expect tab.texts(css("#feelings-egg .feeling")) == ["Goat likes", "Lion likes", "Snake asleep"]
}
