// Calling a vote.
import test_tabs { css }
import ../helpers/browser { open_kit }
import ../helpers/keeper { set_out }
import ../helpers/reading { backers, face, notes, trust }

with test_tabs

test "the heads back their wishes, and a deal moves a vote and fills the stomach" {
  tab = open_kit()
  set_out(tab, [:fish, :cabbage])
  expect backers(tab, :fish) == [:lion] and backers(tab, :cabbage) == [:goat, :snake]
  tab.click("Call the vote")
  tab.click("Skip")
  expect backers(tab, :fish) == [:lion, :snake] and backers(tab, :cabbage) == [:goat]
  expect tab.is_visible("It's the fish, by 2 votes to 1.")
  expect notes(tab) == [
    "Snake gives way to Lion, and earns a favor. +2 trust",
    "Goat dislikes it, and sulks at Lion and Snake. −1 trust",
  ]
  expect face(tab, :lion) == "happy" and face(tab, :goat) == "sulky"
  expect tab.attribute(css(".won"), "id") == "offer-fish"
  expect tab.count(css(".belly [data-thing]")) == 3
    and tab.count(css(".belly [data-thing=fish]")) == 2
}

test "a double click holds one vote, and leaves its result to be read" {
  tab = open_kit()
  set_out(tab, [:cabbage, :thistle])
  tab.double_click("Call the vote")
  expect tab.is_visible("It's the cabbage, by 3 votes to 0.")
  expect trust(tab) == "5 5 5"
}
