// The example in README.md, step by step.
import test_tabs { css }
import ../helpers/browser { open_save }
import ../helpers/keeper { hear_talks }
import ../helpers/reading { backers, headline, hint, notes, occasion, trust }

with test_tabs

test "the README's first vote runs as it's shown" {
  tab = open_save(`{"name":"Kit","seed":1}`)
  expect tab.is_visible("Day 1 of 7") and occasion(tab) == "Breakfast" and trust(tab) == "4 4 4"
  tab.click("Fish")
  tab.click("Cabbage")
  expect backers(tab, :fish) == [:lion] and backers(tab, :cabbage) == [:goat, :snake]
  expect hint(tab) == "So far the cabbage is ahead. Lion will ask for a deal."
  expect hear_talks(tab) == [
    "Lion: Goat! Back the fish, and a king owes you.",
    "Goat: Give up my favorite? We're not that close.",
    "Lion: Snake! Back the fish, and a king owes you.",
    "Snake: Sssold. Sign here.",
  ]

  expect headline(tab) == "It's the fish, by 2 votes to 1."
  expect notes(tab) == [
    "Snake gives way to Lion, and earns a favor. +2 trust",
    "Goat dislikes it, and sulks at Lion and Snake. −1 trust",
  ]
  expect trust(tab) == "3 6 3" and tab.is_visible("3 of 6 full")
  expect tab.attribute(css("#favors svg"), "aria-label") == "Lion owes Snake for the fish."
  tab.click("On to playtime")
  expect occasion(tab) == "Playtime"
}
