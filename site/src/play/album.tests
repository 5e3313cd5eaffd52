// The album of adults.
import test_tabs { BrowserTab, css, open_tab, role, wait }
import ../helpers/browser { open_family, open_save, store, stored_save }
import ../helpers/families {
  heir, line_of_100, mabels_last_vote, nearly_grown_mabel, text_of, three_generations,
}
import ../helpers/keeper { call_vote_on_first_two, hold_vote, set_out }
import ../helpers/reading { has_kinds, titles }
import ../helpers/robot
import ../saves/weeks { Week, history_of }

with test_tabs

test "the album is empty until a chimera has grown up" {
  tab = open_tab("/")
  tab.click("Album")
  expect has_kinds(tab, 0) and titles(tab).is_empty()
  expect tab.has_text(css("dialog"), "Nobody is in the album.")
  expect tab.stored_keys(:local).is_empty()
}

test "an old save's adult is in the album, with the figures of its last screen" {
  tab = open_save(Week.harmony.save())
  figures = tab.texts(css("dd"))
  tab.click("Album")
  expect titles(tab) == ["Mabel the Three-Part Harmony"]
  expect has_kinds(tab, 1) and tab.is_visible("From a wild egg")
  expect tab.texts(css(".keepsake .levels b")) == ["19", "19", "19"]
  expect figures.size == 5 and tab.texts(css(".keepsake dd")) == figures
  expect tab.is_visible(role(:img, "A picture of Mabel")) and tab.count(css(".keepsake .head")) == 3
}

fn expect_kit_and_gerald(tab: BrowserTab) {
  tab.click("Album")
  expect titles(tab) == ["Kit the Couple with a Lodger", "Gerald the Awkward Sandwich"]
  expect tab.texts(css(".keepsake small")) == ["Child of Gerald", "From a wild egg"]
  expect has_kinds(tab, 2)
  expect tab.texts(css(".keepsake .levels b")).join(" ") == "0 18 0 6 17 20"
  expect tab.texts(css(".keepsake dd"))[..2] == ["3", "6"]

  tab.click("Kit's diary")
  expect tab.count(css(".entry")) == 28
    and tab.texts(css(".preface h3")) == ["Inherited from Gerald"]
  expect tab.texts(css(".preface .levels b")) == ["7", "1", "0"]
    and tab.count(css(".preface .debts li")) == 7
  tab.press("escape")
  tab.click("Gerald's diary")
  expect tab.count(css(".entry")) == 28 and tab.count(css(".preface")) == 0
  tab.press("escape")
  expect tab.is_focused("Gerald's diary")
  tab.press("escape")
}

test "the album has each adult and its diary, in the game, in the nest and after a hatching" {
  tab = open_family(three_generations())
  expect_kit_and_gerald(tab)
  tab.click("New egg")
  expect_kit_and_gerald(tab)
  tab.click("Hatch a wild egg")
  expect_kit_and_gerald(tab)
}

test "two adults of a kind count once, whichever head is in the middle" {
  tab = open_family([history_of(:go_between), robot.raise(1, :casual)])
  tab.click("Album")
  expect titles(tab) == ["Kit the Awkward Sandwich", "Gerald the Awkward Sandwich"]
  expect has_kinds(tab, 1)
  store(tab, text_of(Week.all.map(history_of)))
  expect has_kinds(tab, 5)
}

test "an adult isn't in the album until its last talks are over" {
  tab = open_family([history_of(:quarrel), nearly_grown_mabel()])
  set_out(tab, mabels_last_vote())
  tab.click("Call the vote")
  expect tab.is_visible("Skip")
  tab.click("Album")
  expect titles(tab) == ["Rumpus the Walking Argument"] and has_kinds(tab, 1)
  wait(20s)
  expect titles(tab) == ["Mabel the Three-Part Harmony", "Rumpus the Walking Argument"]
  expect has_kinds(tab, 2)
}

test "an heir's diary begins with what it inherited, even once that has been repaid" {
  tab = open_family([history_of(:harmony), heir("Kit")])
  hold_vote(tab, [:cabbage, :pepper])
  tab.click("Diary")
  expect tab.texts(css("dialog h3"))[0] == "Inherited from Mabel" and tab.count(css(".entry")) == 1
  expect tab.texts(css(".debts li")) == [
    "Lion owes Snake for the yarn in Mabel's week.",
    "Lion owes Goat for the box in Mabel's week.",
  ]
  expect tab.texts(css(".preface .levels b")) == ["0", "0", "0"]
}

test "a family of 100 adults plays on, and its album reaches back to the first" {
  set_time_limit(120s)
  adults = line_of_100()
  tab = open_family(adults)
  tab.click("Raise another")
  tab.click("Hatch the heir")
  call_vote_on_first_two(tab)
  expect stored_save(tab).earlier == adults

  tab.click("Album")
  expect titles(tab)[0].starts_with("No. 100 ") and tab.is_visible("Child of No. 99")
  tab.scroll_by(css("dialog"), 0.0, 100_000.0)
  wait(1s)
  expect titles(tab).last() == "No. 1 the Three-Part Harmony"
  tab.click("No. 1's diary")
  expect tab.count(css(".entry")) == 28
}
