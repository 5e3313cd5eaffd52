// The cards, and setting things out.
import test_tabs { css }
import ../helpers/browser { open_kit }
import ../helpers/keeper { hold_vote, set_out }
import ../helpers/reading { notes, trust }

with test_tabs

test "a card says how each head feels, and how much the thing fills" {
  tab = open_kit()
  expect tab.texts(css(".temptation b")) == ["Fish", "Cabbage", "Thistle", "Hot pepper"]
  expect tab.texts(css("#feelings-pepper .feeling"))
    == ["Goat likes", "Lion dislikes", "Snake loves"]
  expect tab.texts(css(".temptation small")) == ["fills 2", "fills 2", "fills 1", "fills 1"]
}

test "a vote needs two or three things, and a thing can be taken back" {
  tab = open_kit()
  set_out(tab, [:fish])
  expect tab.is_disabled("Call the vote")
  set_out(tab, [:cabbage, :thistle])
  expect tab.is_disabled("Hot pepper") and not tab.is_disabled("Call the vote")
  tab.click("Fish")
  expect not tab.is_disabled("Hot pepper") and tab.count(css(".offer")) == 2
}

test "things are set out on the left, on the right and in front" {
  tab = open_kit()
  set_out(tab, [:pepper, :fish, :thistle])
  sides = ["pepper", "fish", "thistle"].filter_map(
    name => tab.attribute(css("#offer-{name}"), "data-side")
  )
  expect sides == ["-1", "1", "0"] and tab.texts(css(".place")) == ["2", "3", "1"]
}

test "a card warns of a game that the stomach can't pay for" {
  tab = open_kit([[:thistle, :pepper]])
  expect tab.texts(css(".temptation small"))
    == ["burns 3 · too hungry!", "burns 1", "burns 2", "burns 2"]
}

test "a card warns of a meal that won't fit, which then costs every pair" {
  tab = open_kit([
    [:fish, :thistle],
    [:butterfly, :yarn],
    [:fish, :mouse],
    [:urn, :haystack],
    [:cream, :steak],
    [:flute, :yarn],
  ])
  expect tab.texts(css("#portions-boot")) == ["fills 3 · too full!"]
  expect tab.texts(css("#portions-thistle")) == ["fills 1"]
  hold_vote(tab, [:boot, :thistle])
  expect notes(tab) == ["It doesn't all fit. The bellyache sours every pair. −1 trust"]
  expect trust(tab) == "1 6 5" and tab.is_visible("6 of 6 full")
}
