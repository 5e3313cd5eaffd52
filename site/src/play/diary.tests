// The diary.
import test_tabs { css, wait }
import ../helpers/browser { open_kit }
import ../helpers/keeper { set_out }

with test_tabs

test "the diary lists every vote, with the latest first" {
  tab = open_kit([
    [:fish, :cabbage],
    [:drum, :pond],
    [:thistle, :pepper],
    [:cave, :urn],
    [:cream, :mouse],
  ])
  tab.click("Diary")
  expect tab.texts(css(".entry small")) == [
    "Day 2, breakfast", "Day 1, bedtime", "Day 1, supper", "Day 1, playtime", "Day 1, breakfast",
  ]
  expect tab.texts(css(".entry h3"))[..2]
    == ["It's the cream, by 2 votes to 0.", "It's the cave, by 2 votes to 1."]
  expect tab.texts(css(".entry p"))[0]
    == "Lion voted for the cream. Goat voted for the cream. Snake was asleep."
  expect tab.texts(css(".entry p"))[4]
    == "Lion voted for the fish. Goat voted for the cabbage. Snake voted for the fish."
}

test "the diary doesn't give away a vote whose talks are still playing" {
  tab = open_kit()
  set_out(tab, [:fish, :cabbage])
  tab.click("Call the vote")
  tab.click("Diary")
  expect tab.has_text(css("dialog"), "Nothing has happened yet.")
  wait(8s)
  expect tab.count(css(".entry")) == 1
}
