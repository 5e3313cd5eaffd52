// A tab that's frozen, or in the back/forward cache, doesn't hear what other tabs save.
import json
import test_tabs { BrowserTab, css, open_tab }
import ../helpers/browser { open_family, open_kit, store, stored_text }
import ../helpers/families { after_votes, heir, text_of, wild_kit }
import ../helpers/keeper { call_vote_on_first_two, hold_vote, set_out }
import ../helpers/reading { ending, trust }
import ../rules/calendar { Turn }
import ../rules/life { History }
import ./weeks { Week, history_of }

with test_tabs

test "a vote in a tab that has fallen behind doesn't wipe out the week played in another" {
  tab = open_kit()
  store(tab, Week.harmony.save(), is_heard: false)
  hold_vote(tab, [:fish, :cabbage])
  expect stored_text(tab) == Week.harmony.save()
  expect ending(tab) == "Mabel the Three-Part Harmony"
}

test "an egg doesn't take the place of a chimera that its nest never warned of" {
  tab = open_tab("/")
  store(tab, Week.harmony.save(), is_heard: false)
  tab.click("Hatch the egg")
  expect stored_text(tab) == Week.harmony.save()
  expect ending(tab) == "Mabel the Three-Part Harmony"
}

test "a tab that has missed an adult doesn't write over it, though the young one is the same" {
  young = wild_kit()
  newest = text_of([history_of(:harmony), history_of(:quarrel), young])
  for step in ["Call the vote", "Hatch the heir", "Hatch a wild egg"] {
    tab = open_family([history_of(:harmony), young])
    if step == "Call the vote" { set_out(tab, [:fish, :cabbage]) } else { tab.click("New egg") }

    store(tab, newest, is_heard: false)
    tab.click(step)
    expect stored_text(tab) == newest
    tab.click("New egg")
    expect tab.is_visible("Rumpus's heir")
    tab.close()
  }
}

test "an heir follows when another tab's save changes its parent" {
  tab = open_family([history_of(:harmony), heir("Kit")])
  hold_vote(tab, [:fish, :cabbage])
  store(tab, text_of([history_of(:quarrel), heir("Kit")]))
  expect trust(tab) == "9 10 7"
}

// A game that could be in the browser: one of the saved weeks, after some of its votes.
data Game { week: Week, votes: Turn }

fn Game.history(self) -> History { after_votes(history_of(@week), @votes) }
fn text_of_game(game: Game?) -> Text? { json.encode((try game).history()) }

// Calls a vote if there's one to call and that's wanted, and otherwise hatches an egg.
fn save_something(tab: BrowserTab, wants_vote: Bool) {
  if wants_vote and tab.count(css(".temptation")) > 0 {
    call_vote_on_first_two(tab)
    return
  }

  if tab.is_visible("New egg") { tab.click("New egg") }
  tab.click(if tab.is_visible("Hatch the egg") { "Hatch the egg" } else { "Hatch the heir" })
}

test "a tab writes only over the game that it shows, and otherwise catches up" (
  shown: Game?,
  other: Game?,
  is_behind: Bool,
  wants_vote: Bool,
) {
  set_time_limit(5m)
  newest = if is_behind { other } else { shown }
  tab = open_tab("/")
  store(tab, text_of_game(shown))
  store(tab, text_of_game(newest), is_heard: false)
  save_something(tab, wants_vote)

  expect (stored_text(tab) == text_of_game(newest)) == (newest != shown)
  if newest != shown { expect tab.screen() == open_tab("/").screen() }
}
