// Two tabs on one save. One that's frozen, or in the back/forward cache, doesn't hear what the
// other saves.
import json
import test_tabs { BrowserTab, css, open_tab, wait }
import ../helpers/browser { open_album, open_family, open_kit, store, stored_text }
import ../helpers/families { after_votes, five_and_kit, heir, text_of, three_generations, wild_kit }
import ../helpers/keeper { call_vote_on_first_two, hold_vote, release, say_yes, set_out }
import ../helpers/reading { ending, has_kinds, is_asking, names, titles, trust }
import ../rules/calendar { Turn }
import ../rules/life { History }
import ./weeks { Week, history_of }

with test_tabs

test "a vote in a tab that has fallen behind doesn't wipe out the week played in another" {
  tab = open_kit()
  store(tab, Week.harmony.save(), is_heard: false)
  hold_vote(tab, [:fish, :cabbage])
  expect stored_text(tab) == Week.harmony.save()
  expect ending(tab) == "Mabel the Three-Part Harmony"
}

test "an egg doesn't take the place of a chimera that its nest never warned of" {
  tab = open_tab("/")
  store(tab, Week.harmony.save(), is_heard: false)
  tab.click("Hatch the egg")
  expect stored_text(tab) == Week.harmony.save()
  expect ending(tab) == "Mabel the Three-Part Harmony"
}

test "a tab that has missed an adult doesn't write over it, though the young one is the same" {
  young = wild_kit()
  newest = text_of([history_of(:harmony), history_of(:quarrel), young])
  for step in ["Call the vote", "Hatch the heir", "Hatch a wild egg"] {
    tab = open_family([history_of(:harmony), young])
    if step == "Call the vote" { set_out(tab, [:fish, :cabbage]) } else { tab.click("New egg") }

    store(tab, newest, is_heard: false)
    tab.click(step)
    expect stored_text(tab) == newest
    tab.click("New egg")
    expect tab.is_visible("Rumpus's heir")
    tab.close()
  }
}

test "an heir follows when another tab's save changes its parent" {
  tab = open_family([history_of(:harmony), heir("Kit")])
  hold_vote(tab, [:fish, :cabbage])
  store(tab, text_of([history_of(:quarrel), heir("Kit")]))
  expect trust(tab) == "9 10 7"
}

// A game that could be in the browser: one of the saved weeks, after some of its votes.
data Game { week: Week, votes: Turn }

fn Game.history(self) -> History { after_votes(history_of(@week), @votes) }
fn text_of_game(game: Game?) -> Text? { json.encode((try game).history()) }

// Calls a vote if there's one to call and that's wanted, and otherwise hatches an egg.
fn save_something(tab: BrowserTab, wants_vote: Bool) {
  if wants_vote and tab.count(css(".temptation")) > 0 {
    call_vote_on_first_two(tab)
    return
  }

  if tab.is_visible("New egg") { tab.click("New egg") }
  tab.click(if tab.is_visible("Hatch the egg") { "Hatch the egg" } else { "Hatch the heir" })
}

test "a tab writes only over the game that it shows, and otherwise catches up" (
  shown: Game?,
  other: Game?,
  is_behind: Bool,
  wants_vote: Bool,
) {
  set_time_limit(5m)
  newest = if is_behind { other } else { shown }
  tab = open_tab("/")
  store(tab, text_of_game(shown))
  store(tab, text_of_game(newest), is_heard: false)
  save_something(tab, wants_vote)

  expect (stored_text(tab) == text_of_game(newest)) == (newest != shown)
  if newest != shown { expect tab.screen() == open_tab("/").screen() }
}

test "a vote in one tab clears what another had set out, and each goes on from the other" {
  first = open_kit()
  second = open_tab("/")
  set_out(second, [:thistle, :pepper])
  hold_vote(first, [:fish, :cabbage])
  expect second.count(css(".offer")) == 0
  hold_vote(second, [:yarn, :drum])
  expect first.texts(css(".temptation b")) == ["Fish", "Thistle", "Sugar mouse", "Hot pepper"]
}

test "talks stop when another tab moves the game on" {
  first = open_kit()
  set_out(first, [:fish, :cabbage])
  first.click("Call the vote")
  hold_vote(open_tab("/"), [:yarn, :drum])
  wait(3s)
  expect first.is_visible("Sugar mouse")
}

fn after_kits_second_vote() -> Text {
  var histories = five_and_kit()
  histories[5].offers.push([:butterfly, :yarn])
  text_of(histories)
}

test "a tab that has fallen behind drops a release, and shows the newer game" {
  tab = open_album(five_and_kit())
  store(tab, after_kits_second_vote(), is_heard: false)
  release(tab, "Quorum")
  expect stored_text(tab) == after_kits_second_vote() and trust(tab) == "9 3 3"
  expect names(tab) == ["Rumpus", "Zoë", "Gerald", "Quorum", "Mabel"]
  release(tab, "Quorum")
  expect names(tab) == ["Rumpus", "Zoë", "Gerald", "Mabel"] and trust(tab) == "9 3 3"
}

test "a tab that has missed a release neither brings the adult back nor releases another" {
  newest = text_of(five_and_kit()[1..])
  for wants_vote in [true, false] {
    tab = open_family(five_and_kit())
    store(tab, newest, is_heard: false)
    if wants_vote { hold_vote(tab, [:butterfly, :yarn]) }
    tab.click("Album")
    if not wants_vote { release(tab, "Zoë") }
    expect stored_text(tab) == newest and has_kinds(tab, 4)
    tab.close()
  }
}

test "the question outlasts another tab's vote, and the release keeps that vote" {
  tab = open_album(five_and_kit())
  tab.click("Release Gerald")
  hold_vote(open_tab("/"), [:butterfly, :yarn])
  say_yes(tab)
  tab.reload()
  tab.click("Album")
  expect names(tab) == ["Rumpus", "Zoë", "Quorum", "Mabel"] and trust(tab) == "9 3 3"
}

test "the question is withdrawn if another tab moves another adult into its place, even a twin" {
  mabel = history_of(:harmony)
  for second in [history_of(:quarrel), mabel] {
    first_tab = open_album([mabel, second])
    second_tab = open_tab("/")
    second_tab.click("Album")
    for tab in [first_tab, second_tab] {
      tab.click(css(".keepsake:last-of-type button", text: "Release"))
    }

    say_yes(second_tab)
    expect not is_asking(first_tab) and names(first_tab) == [second.name]
    expect stored_text(first_tab) == text_of([second])
    first_tab.close()
    second_tab.close()
  }
}

test "an open diary stays with its adult when another tab releases one" {
  tab = open_album(five_and_kit())
  tab.click("Gerald's diary")
  store(tab, text_of(five_and_kit()[1..]))
  expect tab.texts(css("dialog h2")) == ["Album", "Gerald's diary"]
  store(tab, text_of(five_and_kit()[3..]))
  expect tab.texts(css("dialog h2")) == ["Album"]
}

test "a diary that's open in the album closes if another tab's save has no such adult" {
  tab = open_family(three_generations())
  tab.click("Album")
  tab.click("Kit's diary")
  store(tab, Week.harmony.save())
  expect tab.count(css(".entry")) == 0 and titles(tab) == ["Mabel the Three-Part Harmony"]
}
