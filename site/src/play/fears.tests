// Deals in which a head faces a fear.
import test_tabs { css, wait }
import ../helpers/browser { open_kit }
import ../helpers/keeper { hear_talks, set_out }
import ../helpers/reading { backers, face, notes, trust }

with test_tabs

test "a head that offered one favor agrees to two, and only then does the vote move" {
  tab = open_kit([[:fish, :pepper], [:butterfly, :yarn], [:pepper, :thistle]])
  set_out(tab, [:roof, :urn])
  tab.click("Call the vote")
  expect tab.texts(css(".bubble")) == ["Goat: Lion, mate. A favor for the roof?"]
  wait(2s)
  expect tab.texts(css(".bubble.lion")) == ["Lion: T-two favors. And hold my paw."]
  expect backers(tab, :roof) == [:goat] and backers(tab, :urn) == [:lion, :snake]
  wait(2s)
  expect tab.texts(css(".bubble"))
    == ["Goat: Steep. But fine, two favors.", "Lion: T-two favors. And hold my paw."]
  expect backers(tab, :roof) == [:lion, :goat] and backers(tab, :urn) == [:snake]
  expect face(tab, :lion) == "scared" and tab.count(css(".talks p")) == 3
  wait(2s)
  expect notes(tab) == ["Lion gets over a fear for Goat, and earns two favors. +4 trust"]
  expect tab.count(css(".debt.goat [data-thing]")) == 3
  expect trust(tab) == "15 3 3"
}

test "an old favor doesn't cover a fear, and the result and the diary say that it's still owed" {
  tab = open_kit([[:fish, :pepper], [:butterfly, :yarn], [:fish, :pepper]])
  set_out(tab, [:roof, :urn])
  tab.click("Call the vote")
  wait(2s)
  expect backers(tab, :roof) == [:goat]
  wait(2s)
  expect tab.texts(css(".talks p")) == [
    "Goat: You got the fish, Lion. My turn.",
    "Lion: Old favors don't cover a fear. Two favors.",
    "Goat: Steep. But fine, two favors.",
  ]
  expect backers(tab, :roof) == [:lion, :goat]

  wait(2s)
  expected: List<Text> = [
    "Lion gets over a fear for Goat, and earns two favors. +4 trust",
    "Lion still owes Goat for the fish.",
    "Snake enjoys it, and stops sulking.",
  ]
  expect notes(tab) == expected
  expect tab.count(css(".debt.goat [data-thing]")) == 2
  expect trust(tab) == "15 2 2"

  tab.reload()
  tab.click("Diary")
  expect tab.texts(css(".entry:first-of-type li")) == expected
}

test "a head that merely likes the thing is heard agreeing too" {
  tab = open_kit([
    [:cabbage, :thistle],
    [:butterfly, :yarn],
    [:fish, :mouse],
    [:cave, :haystack, :urn],
  ])
  set_out(tab, [:cream, :steak])
  expect hear_talks(tab) == [
    "Snake: Goat, your debt for the haystack is due.",
    "Goat: That one doesn't cover a fear. TWO favors.",
    "Snake: Agreed. Two favors. I'll sssign.",
  ]
  expect notes(tab).has("Goat still owes Snake for the haystack.")
  expect trust(tab) == "3 3 16"
}
