// An heir's week. Every heir here has seed 1, whose likes are listed in helpers/families.tests.
import test_tabs { BrowserTab, css }
import ../helpers/browser { open_family }
import ../helpers/families { heir, pips_votes, three_generations }
import ../helpers/keeper { hear_talks, hold_vote, set_out }
import ../helpers/reading { notes, trust }
import ../saves/weeks { history_of }

with test_tabs

fn favors(tab: BrowserTab) -> Text? { tab.attribute(css("#favors svg"), "aria-label") }

test "an inherited favor can be called in at the first breakfast, and its ancestor is named" {
  tab = open_family([history_of(:harmony), heir("Kit")])
  expect trust(tab) == "0 0 0"
  expect favors(tab)
    == "Lion owes Snake for the yarn in Mabel's week. Lion owes Goat for the box in Mabel's week."
  expect tab.texts(css(".bubble.goat"))
    == ["Goat: Oi, Lion. You owe me for the box in Mabel's week."]

  set_out(tab, [:cabbage, :pepper])
  expect hear_talks(tab).has("Snake: Lion, your debt for the yarn in Mabel's week is due.")
  expect tab.count(css("#offer-pepper.won")) == 1 and trust(tab) == "0 3 0"
  expect favors(tab) == "Lion owes Goat for the box in Mabel's week."
  tab.click("On to playtime")
  expect tab.texts(css("#feelings-pond .feeling"))[1] == "Lion likes"
}

test "inherited favors count toward the limit" {
  tab = open_family([history_of(:committee), heir("Kit")])
  expect trust(tab) == "0 3 3" and tab.is_visible("7 owed · 7 due")
  set_out(tab, [:fish, :cabbage])
  expect hear_talks(tab)
    == ["Lion: Goat! Back the fish, and a king owes you.", "Goat: Pay off the last ones first."]
  expect tab.count(css("#offer-cabbage.won")) == 1
}

test "the oldest inherited favor is the one that's called in" {
  tab = open_family([history_of(:committee), heir("Kit")])
  set_out(tab, [:pepper, :thistle])
  expect hear_talks(tab)[0] == "Goat: You got the steak in Quorum's week, Lion. My turn."
  expect trust(tab) == "3 3 3"
}

test "a new fear is faced like any other, and the heir's own favor names no ancestor" {
  votes = heir("Kit", offers: [[:fish, :cabbage], [:yarn, :pond], [:thistle, :mouse]])
  tab = open_family([history_of(:left_out), votes])
  expect tab.texts(css("#feelings-cave .feeling")) == ["Goat fears", "Lion loves", "Snake likes"]
  set_out(tab, [:cave, :urn])
  expect tab.texts(css(".bubble.goat")) == ["Goat: Not the cave. It runs in the family."]
  _ = hear_talks(tab)
  expect notes(tab)[..2] == [
    "Goat gets over a fear for Lion, and earns two favors. +4 trust",
    "Goat still owes Lion for the thistle.",
  ]
  expect trust(tab) == "14 6 8"
}

test "inherited favors aren't among those that an heir earned" {
  tab = open_family(three_generations()[..2])
  expect trust(tab) == "0 18 0" and tab.texts(css("dd"))[..2] == ["3", "6"]
}

test "the Favors panel marks what's inherited, and says from whom" {
  tab = open_family(three_generations()[..2])
  expect tab.count(css(".debt [data-thing]")) == 4
  expect tab.count(css(".inherited")) == 1 and tab.count(css(".inherited [data-thing=drum]")) == 1
  expect tab.texts(css(".legend")) == ["From Gerald's week: the drum"]

  heirs_tab = open_family(three_generations(votes: 0))
  expect heirs_tab.count(css(".inherited")) == 4
  expect heirs_tab.texts(css(".legend"))
    == ["From Gerald's week: the drum", "From Kit's week: the box, the crag, the box"]
}

test "a favor that's still owed after two generations names the ancestor that earned it" {
  tab = open_family(three_generations(votes: 0))
  for turn, offers in pips_votes {
    if turn > 0 { tab.click(css(".tray .primary")) }
    hold_vote(tab, offers)
  }

  reminder = "Goat still owes Snake for the drum in Gerald's week."
  expect notes(tab).has(reminder) and trust(tab) == "14 0 15"
  tab.click("On to playtime")
  screen = tab.screen()
  tab.reload()
  expect tab.screen() == screen
  tab.click("Diary")
  expect tab.texts(css(".entry:first-of-type li")).has(reminder)
}
