// The hint before a vote, read together with the talks that follow it.
import test_tabs { css }
import ../helpers/browser { open_kit }
import ../helpers/keeper { hear_talks, hold_vote, set_out }
import ../helpers/reading { hint, notes, trust }

with test_tabs

test "the second head is heard asking, even for an excuse that the first was given" {
  tab = open_kit()
  set_out(tab, [:fish, :cabbage, :pepper])
  expect hint(tab)
    == "So far the fish would win the tie. Goat will ask for a deal, and then Snake if Goat gets none."
  expect hear_talks(tab) == [
    "Goat: Oi, Lion. Pick the cabbage and I'll owe you.",
    "Lion: And give up my favorite? For YOU?",
    "Snake: Pssst, Lion. A favor for the hot pepper?",
    "Lion: And give up my favorite? For YOU?",
  ]
  expect tab.attribute(css(".won"), "id") == "offer-fish"
  expect trust(tab) == "3 3 4"
}

test "the second head isn't promised a turn, and has none if the first gets its deal" {
  tab = open_kit([[:pepper, :thistle], [:yarn, :pond]])
  set_out(tab, [:mouse, :pepper, :thistle])
  expect hint(tab)
    == "So far the sugar mouse would win the tie. Goat will ask for a deal, and then Lion if Goat gets none."
  expect hear_talks(tab) == [
    "Goat: Oi, Lion. Pick the thistle and I'll owe you.",
    "Lion: Very well. Note how gracious I am.",
  ]
  expect tab.attribute(css(".won"), "id") == "offer-thistle"
  expect trust(tab) == "11 4 4"
}

test "a head with a favor to call in is named before one that's ahead of it for ties" {
  tab = open_kit([[:fish, :cabbage], [:butterfly, :drum]])
  set_out(tab, [:fish, :thistle, :pepper])
  expect hint(tab)
    == "So far the thistle would win the tie. Snake will ask for a deal, and then Lion if Snake gets none."
  expect hear_talks(tab)
    == ["Snake: Lion, your debt for the fish is due.", "Lion: A lion keeps his word. Sadly."]
  expect tab.attribute(css(".won"), "id") == "offer-pepper"
  expect trust(tab) == "1 9 1"
}

test "a lone asker is named alone, and tries each of the others" {
  tab = open_kit()
  set_out(tab, [:fish, :cabbage])
  expect hint(tab) == "So far the cabbage is ahead. Lion will ask for a deal."
  expect hear_talks(tab) == [
    "Lion: Goat! Back the fish, and a king owes you.",
    "Goat: Give up my favorite? We're not that close.",
    "Lion: Snake! Back the fish, and a king owes you.",
    "Snake: Sssold. Sign here.",
  ]
  expect tab.attribute(css(".won"), "id") == "offer-fish"
  expect trust(tab) == "3 6 3"
}

test "there are no talks when the hint says that nobody will ask" {
  tab = open_kit()
  set_out(tab, [:cabbage, :thistle])
  expect hint(tab) == "So far the cabbage is ahead. Nobody will ask for a deal."
  expect hear_talks(tab).is_empty()
  expect tab.attribute(css(".won"), "id") == "offer-cabbage"
  expect trust(tab) == "5 5 5"
}

// Snake can only lose here by wishing for the pond, and Lion fears that.
test "the tip doesn't offer a favor that nothing in the basket would call in" {
  tab = open_kit([[:fish, :cabbage]])
  expect tab.is_visible("1 owed · 1 due")
  expect not hint(tab).contains("a favor from Lion")
  set_out(tab, [:yarn, :drum, :pond])
  expect hear_talks(tab)[..2]
    == ["Snake: Lion, your debt for the fish is due.", "Lion: Never! Not that I'm scared."]
}

test "the hint says what's ahead and who will ask, which can turn on the order of setting out" {
  tab = open_kit()
  set_out(tab, [:fish, :cabbage])
  expect hint(tab) == "So far the cabbage is ahead. Lion will ask for a deal."
  set_out(tab, [:pepper])
  expect hint(tab)
    == "So far the fish would win the tie. Goat will ask for a deal, and then Snake if Goat gets none."
  set_out(tab, [:pepper, :fish, :thistle])
  expect hint(tab) == "So far the cabbage is ahead. Nobody will ask for a deal."
  set_out(tab, [:cabbage, :cabbage])
  expect hint(tab) == "So far the thistle is ahead. Nobody will ask for a deal."
}

test "the hint points out a favor that could be called in" {
  tab = open_kit([[:fish, :cabbage], [:drum, :pond]])
  expect hint(tab).contains("leave Snake losing, so that it calls in a favor from Lion")
  hold_vote(tab, [:thistle, :pepper])
  expect notes(tab)[0] == "Snake calls in a favor, and Lion pays up. +3 trust"
}

test "the hint warns of a hungry night while there's still a supper to prevent it" {
  tab = open_kit([[:thistle, :pepper], [:drum, :pond]])
  expect hint(tab).contains("The stomach is empty, and the night will burn 2 portions.")
}
