import test_tabs { css }
import ./helpers/browser { open_kit }
import ./helpers/keeper { hold_vote, set_out }
import ./helpers/reading { backers, face, headline, hint, notes, trust }

with test_tabs

test "a card says how each head feels, and how much the thing fills" {
  tab = open_kit()
  expect tab.texts(css(".temptation b")) == ["Fish", "Cabbage", "Thistle", "Hot pepper"]
  expect tab.texts(css("#feelings-pepper .feeling"))
    == ["Goat likes", "Lion dislikes", "Snake loves"]
  expect tab.texts(css(".temptation small")) == ["fills 2", "fills 2", "fills 1", "fills 1"]
}

test "a vote needs two or three things, and a thing can be taken back" {
  tab = open_kit()
  set_out(tab, [:fish])
  expect tab.is_disabled("Call the vote")
  set_out(tab, [:cabbage, :thistle])
  expect tab.is_disabled("Hot pepper") and not tab.is_disabled("Call the vote")
  tab.click("Fish")
  expect not tab.is_disabled("Hot pepper") and tab.count(css(".offer")) == 2
}

test "the heads back their wishes, and a deal moves a vote and fills the stomach" {
  tab = open_kit()
  set_out(tab, [:fish, :cabbage])
  expect backers(tab, :fish) == [:lion] and backers(tab, :cabbage) == [:goat, :snake]
  tab.click("Call the vote")
  tab.click("Skip")
  expect backers(tab, :fish) == [:lion, :snake] and backers(tab, :cabbage) == [:goat]
  expect tab.is_visible("It's the fish, by 2 votes to 1.")
  expect notes(tab) == [
    "Snake gives way to Lion, and earns a favor. +2 trust",
    "Goat dislikes it, and sulks at Lion and Snake. −1 trust",
  ]
  expect face(tab, :lion) == "happy" and face(tab, :goat) == "sulky"
  expect tab.attribute(css(".won"), "id") == "offer-fish"
  expect tab.count(css(".belly [data-thing]")) == 3
    and tab.count(css(".belly [data-thing=fish]")) == 2
}

test "a tie goes to the eldest at first, and then to the head that has waited longest" {
  tab = open_kit()
  hold_vote(tab, [:pepper, :cabbage, :fish])
  expect tab.is_visible(
    "A tie! Lion has waited as long as any and hatched first, so it's the fish."
  )
  tab.click("On to playtime")
  hold_vote(tab, [:yarn, :drum, :pond])
  expect tab.is_visible(
    "A tie! Goat has waited as long as any and hatched first, so it's the drum."
  )
  expect notes(tab) == [
    "Goat enjoys it, and stops sulking.",
    "Snake is dragged into a fear, and sulks at Goat. −2 trust",
  ]
  tab.click("On to supper")
  hold_vote(tab, [:fish, :thistle, :pepper])
  expect tab.is_visible("A tie! Snake has waited longest, so it's the hot pepper.")
}

test "a card warns of a game that the stomach can't pay for" {
  tab = open_kit([[:thistle, :pepper]])
  expect tab.texts(css(".temptation small"))
    == ["burns 3 · too hungry!", "burns 1", "burns 2", "burns 2"]
}

test "a double click holds one vote, and leaves its result to be read" {
  tab = open_kit()
  set_out(tab, [:cabbage, :thistle])
  tab.double_click("Call the vote")
  expect tab.is_visible("It's the cabbage, by 3 votes to 0.")
  expect trust(tab) == "5 5 5"
}

test "a card warns of a meal that won't fit, which then costs every pair" {
  tab = open_kit([
    [:fish, :thistle],
    [:butterfly, :yarn],
    [:fish, :mouse],
    [:urn, :haystack],
    [:cream, :steak],
    [:flute, :yarn],
  ])
  expect tab.texts(css("#portions-boot")) == ["fills 3 · too full!"]
  expect tab.texts(css("#portions-thistle")) == ["fills 1"]
  hold_vote(tab, [:boot, :thistle])
  expect notes(tab) == ["It doesn't all fit. The bellyache sours every pair. −1 trust"]
  expect trust(tab) == "1 6 5" and tab.is_visible("6 of 6 full")
}

test "things are set out on the left, on the right and in front" {
  tab = open_kit()
  set_out(tab, [:pepper, :fish, :thistle])
  sides = ["pepper", "fish", "thistle"].filter_map(
    name => tab.attribute(css("#offer-{name}"), "data-side")
  )
  expect sides == ["-1", "1", "0"] and tab.texts(css(".place")) == ["2", "3", "1"]
}

test "a vote that all three are glad of warms every pair, and one with no deeds says so" {
  tab = open_kit()
  expect hint(tab).starts_with("Pick two or three things to set out.")
  set_out(tab, [:cabbage])
  expect hint(tab).starts_with("Pick at least one more.")
  hold_vote(tab, [:thistle])
  expect notes(tab) == ["All three wanted the same thing, which warms every pair. +1 trust"]
  expect trust(tab) == "5 5 5"

  tab.click("On to playtime")
  hold_vote(tab, [:yarn, :butterfly])
  expect headline(tab) == "It's the yarn, by 3 votes to 0."
  expect notes(tab) == ["No deals, and no hard feelings."]
  expect trust(tab) == "5 5 5"
}

test "one vote can end a sulk, start another and run the stomach dry" {
  tab = open_kit([[:thistle, :cabbage]])
  expect hint(tab).ends_with("Lion won't give way until it gets something it likes.")
  hold_vote(tab, [:butterfly, :drum])
  expect notes(tab) == [
    "Lion enjoys it, and stops sulking.",
    "Goat is dragged into a fear, and sulks at Lion and Snake. −2 trust",
    "The stomach runs dry. Hunger sours every pair. −1 trust",
  ]
  expect trust(tab) == "0 2 1" and tab.is_visible("0 of 6 full")
}
