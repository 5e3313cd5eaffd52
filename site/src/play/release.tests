// Releasing adults from the album. Kit has seed 1, whose likes are listed in
// helpers/families.tests.
import test_tabs { BrowserTab, css, open_tab, wait }
import ../helpers/browser { open_album, open_family, stored_text }
import ../helpers/families {
  five_and_kit, heir, line_of_100, mabels_last_vote, nearly_grown_mabel, three_generations,
}
import ../helpers/keeper { hold_vote, release, say_yes, set_out }
import ../helpers/reading { ending, has_kinds, inherited_trust, is_asking, names, trust }
import ../saves/weeks { Week, history_of }

with test_tabs

test "the question names the adult, and neither Cancel nor Escape changes anything" {
  tab = open_album(five_and_kit())
  before = stored_text(tab)
  tab.click("Release Gerald")
  expect tab.has_text(css("[role=alertdialog]"), "Release Gerald the Awkward Sandwich?")
  expect tab.has_text(css("[role=alertdialog]"), "This can't be undone.")
  tab.click("Cancel")
  expect not is_asking(tab)
  tab.click("Release Gerald")
  expect is_asking(tab)
  tab.press("escape")
  expect not is_asking(tab) and has_kinds(tab, 5) and stored_text(tab) == before
  expect names(tab) == ["Rumpus", "Zoë", "Gerald", "Quorum", "Mabel"]
}

fn expect_all_but_gerald(tab: BrowserTab) {
  expect names(tab) == ["Rumpus", "Zoë", "Quorum", "Mabel"] and has_kinds(tab, 4)
  for name in ["Rumpus", "Zoë", "Quorum", "Mabel"] {
    tab.click("{name}'s diary")
    expect tab.count(css(".entry")) == 28
    tab.press("escape")
  }

  tab.press("escape")
}

test "a released adult stays gone, and the game and the other adults are as they were" {
  set_time_limit(120s)
  tab = open_album(five_and_kit())
  release(tab, "Gerald")
  expect not (stored_text(tab) else "").contains("Gerald")
  expect_all_but_gerald(tab)
  expect trust(tab) == "6 3 3"
  hold_vote(tab, [:butterfly, :yarn])
  expect trust(tab) == "9 3 3"

  tab.reload()
  expect trust(tab) == "9 3 3"
  tab.click("Album")
  expect_all_but_gerald(tab)
}

fn expect_zoes_legacy(tab: BrowserTab) {
  expect inherited_trust(tab) == "10 0 10" and tab.count(css(".debts li")) == 4
  expect tab.texts(css(".dreads.goat .new")) == ["Cave new"]
}

test "the nest offers the heir of the newest adult that's left" {
  set_time_limit(120s)
  tab = open_album(five_and_kit())
  release(tab, "Gerald")
  tab.press("escape")
  hold_vote(tab, [:butterfly, :yarn])
  tab.click("New egg")
  expect tab.is_visible("Rumpus's heir") and inherited_trust(tab) == "9 10 7"
  tab.click("Album")
  release(tab, "Rumpus")
  tab.press("escape")
  expect tab.is_visible("Zoë's heir")
  expect_zoes_legacy(tab)
  offered = tab.texts(css(".inheritance li"))

  tab.click("Hatch the heir")
  for _ in 0..2 {
    expect trust(tab) == "10 0 10" and tab.is_visible("4 owed · 4 due")
    tab.click("Diary")
    expect_zoes_legacy(tab)
    expect tab.texts(css(".inheritance li")) == offered
    tab.reload()
  }
}

test "releasing the adult on show leads to the one before, and at last to a first visit's nest" {
  set_time_limit(120s)
  first_visit = open_tab("/").screen()
  tab = open_album([history_of(:harmony), history_of(:quarrel)])
  expect ending(tab) == "Rumpus the Walking Argument"
  release(tab, "Rumpus")
  expect ending(tab) == "Mabel the Three-Part Harmony" and trust(tab) == "19 19 19"
  release(tab, "Mabel")
  expect has_kinds(tab, 0) and names(tab).is_empty()
  tab.press("escape")
  expect tab.is_visible("Hatch the egg") and tab.screen() == first_visit
  tab.reload()
  expect tab.screen() == first_visit

  tab.click("Hatch the egg")
  expect (stored_text(tab) else "").starts_with(`{"name":"Gerald",`) and trust(tab) == "4 4 4"
}

test "of two adults that are alike, it's the one whose button was pressed that goes" {
  tab = open_album([history_of(:harmony), history_of(:quarrel), history_of(:harmony)])
  tab.click(css(".keepsake:last-of-type button", text: "Release"))
  say_yes(tab)
  expect names(tab) == ["Mabel", "Rumpus"] and has_kinds(tab, 2)
  expect ending(tab) == "Mabel the Three-Part Harmony"
}

// All that the game and its diary show.
fn game_and_diary(tab: BrowserTab) -> (Text, Text) {
  game = tab.screen()
  tab.click("Diary")
  diary = tab.texts(css("dialog")).join("")
  tab.press("escape")
  (game, diary)
}

test "descendants keep all that they inherited from a released adult, and still name it" {
  set_time_limit(120s)
  tab = open_family(three_generations())
  pip = game_and_diary(tab)
  tab.click("Album")
  kit = tab.texts(css(".keepsake"))[0]
  release(tab, "Gerald")
  tab.reload()
  tab.click("Album")
  expect tab.texts(css(".keepsake")) == [kit] and tab.is_visible("Child of Gerald")

  release(tab, "Kit")
  tab.reload()
  expect game_and_diary(tab) == pip and trust(tab) == "14 0 15"
  tab.click("New egg")
  expect tab.is_visible("Hatch the egg") and tab.is_visible("Keep Pip")
  expect tab.attribute(css("input"), "placeholder") == "Gerald"
}

test "a release leaves what was set out, and the last talks play on through one" {
  tab = open_family([history_of(:left_out), history_of(:quarrel), nearly_grown_mabel()])
  set_out(tab, mabels_last_vote())
  tab.click("Album")
  release(tab, "Zoë")
  tab.press("escape")
  tab.click("Call the vote")
  tab.click("Album")
  tab.click("Release Rumpus")
  wait(20s)
  say_yes(tab)
  expect names(tab) == ["Mabel"] and tab.count(css(".notes")) == 1
  expect stored_text(tab) == Week.harmony.save()
}

test "an adult can be released while its last result is on show" {
  tab = open_family([history_of(:quarrel), nearly_grown_mabel()])
  hold_vote(tab, mabels_last_vote())
  expect tab.count(css(".notes")) == 1
  tab.click("Album")
  release(tab, "Mabel")
  expect ending(tab) == "Rumpus the Walking Argument" and tab.count(css(".notes")) == 0
}

test "the founder of a line of 100 can be released, and the newest is as it was" {
  set_time_limit(120s)
  tab = open_family(line_of_100())
  newest = tab.screen()
  tab.click("Album")
  tab.scroll_by(css("dialog"), 0.0, 100_000.0)
  wait(1s)
  release(tab, "No. 1")
  expect names(tab).ends_with(["No. 3", "No. 2"]) and tab.is_visible("Child of No. 1")
  tab.reload()
  expect tab.screen() == newest
}

test "a released parent stays in the save for its heir, and is marked" {
  tab = open_album([history_of(:harmony), heir("Pip")])
  release(tab, "Mabel")
  expect stored_text(tab) is some(text)
    and text.starts_with(
      `{"name":"Pip","seed":1,"is_heir":true,"earlier":[{"name":"Mabel","seed":880940535,"offers":[[`
    )
    and text.ends_with(`]],"is_released":true}]}`)
}

test "releasing the only chimera leaves a nameless, released egg in the save" {
  tab = open_album([history_of(:harmony)])
  release(tab, "Mabel")
  expect stored_text(tab) == `{"name":"","seed":0,"is_released":true}`
}
