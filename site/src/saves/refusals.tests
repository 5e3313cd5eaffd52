// A browser that refuses to save. Kit has seed 1, whose likes are listed in helpers/families.tests.
import test_tabs { BrowserTab, css, open_tab, wait }
import ../helpers/browser { open_album, open_family, open_kit, set_aside_text, store, stored_text }
import ../helpers/families { five_and_kit, heir, text_of, wild_kit }
import ../helpers/keeper { call_vote_on_first_two, hold_vote, look_in_album, release }
import ../helpers/reading { ending, is_asking, is_in_window, names, occasion, says_unsaved, trust }
import ../rules/life { History }
import ./weeks { Week, history_of }

with test_tabs

fn two_and_kit() -> List<History> {
  kit = wild_kit(offers: [[:fish, :pepper]])
  [history_of(:harmony), history_of(:quarrel), kit]
}

// Leaves the browser with room again.
fn have_a_vote_refused(tab: BrowserTab) {
  tab.set_storage_full(true)
  hold_vote(tab, [:butterfly, :yarn])
  expect says_unsaved(tab)
  tab.click("On to supper")
  tab.set_storage_full(false)
}

test "after a refused vote, a tab follows another's release, and saves from there" {
  set_time_limit(120s)
  first = open_family(two_and_kit())
  second = open_tab("/")
  have_a_vote_refused(first)
  dismiss(first)
  second.click("Album")
  release(second, "Rumpus")
  expect occasion(first) == "Playtime" and trust(first) == "6 3 3" and not says_unsaved(first)
  expect look_in_album(first) == ["Mabel"]

  hold_vote(first, [:butterfly, :yarn])
  first.reload()
  expect occasion(first) == "Supper" and trust(first) == "9 3 3"
  expect look_in_album(first) == ["Mabel"]
}

test "a tab saves again once another has saved the very vote that it couldn't" {
  set_time_limit(120s)
  first = open_family(two_and_kit())
  second = open_tab("/")
  have_a_vote_refused(first)
  dismiss(first)
  hold_vote(second, [:butterfly, :yarn])
  hold_vote(first, [:fish, :thistle])
  first.reload()
  expect occasion(first) == "Bedtime" and look_in_album(first) == ["Mabel", "Rumpus"]
}

test "with no other tab, the next vote saves the refused one too, and the notice goes" {
  tab = open_family(two_and_kit())
  have_a_vote_refused(tab)
  expect says_unsaved(tab)
  hold_vote(tab, [:fish, :thistle])
  expect not says_unsaved(tab)
  tab.reload()
  expect occasion(tab) == "Bedtime"
  tab.click("Diary")
  expect tab.count(css(".entry")) == 3
}

test "after a refused vote, the next still sets aside a save that has gone bad" {
  tab = open_family(two_and_kit())
  have_a_vote_refused(tab)
  store(tab, "pizza", is_heard: each(true, false))
  hold_vote(tab, [:fish, :thistle])
  expect not says_unsaved(tab) and set_aside_text(tab) == "pizza"
  tab.reload()
  expect occasion(tab) == "Bedtime"
}

test "a question is withdrawn when catching up brings back an adult whose release was refused" {
  set_time_limit(120s)
  first = open_family(two_and_kit())
  first.set_storage_full(true)
  first.click("Album")
  release(first, "Mabel")
  first.set_storage_full(false)
  first.click("Release Rumpus")
  expect is_asking(first)
  hold_vote(open_tab("/"), [:butterfly, :yarn])
  expect first.count(css("[role=alertdialog]")) == 0 and first.count(css(".keepsake")) == 2
}

test "each refused step is reported, though the last notice was dismissed" {
  set_time_limit(120s)
  tab = open_family([history_of(:harmony), heir("Pip")])
  before = stored_text(tab)
  tab.set_storage_full(true)
  hold_vote(tab, [:fish, :pepper])
  dismiss(tab)
  tab.click("On to playtime")
  hold_vote(tab, [:butterfly, :yarn])
  dismiss(tab)

  tab.click("Album")
  release(tab, "Mabel")
  dismiss(tab)
  expect tab.is_visible("0 of 5 kinds of adult met.")
  tab.press("escape")

  tab.click("New egg")
  tab.click("Hatch the egg")
  dismiss(tab)
  expect stored_text(tab) == before
}

// In Chromium, the click fails if anything covers the notice.
fn dismiss(tab: BrowserTab) {
  expect says_unsaved(tab)
  tab.click("Dismiss")
  expect not says_unsaved(tab)
}

test "a refused release of the only adult leads to the nest, and a reload undoes it" {
  tab = open_family([history_of(:harmony)])
  tab.set_storage_full(true)
  tab.click("Album")
  release(tab, "Mabel")
  tab.click("Close")
  expect tab.is_visible("Hatch the egg") and says_unsaved(tab)
  expect stored_text(tab) == Week.harmony.save()

  tab.reload()
  expect ending(tab) == "Mabel the Three-Part Harmony"
  expect not says_unsaved(tab) and tab.count(css(".notice")) == 0
}

test "the game goes on when the browser won't save it" {
  tab = open_kit()
  tab.set_storage_full(true)
  hold_vote(tab, [:fish, :cabbage])
  tab.click("On to playtime")
  expect tab.is_visible("Butterfly")
}

test "votes that the browser wouldn't save are all saved with the next one that it will" {
  tab = open_kit()
  tab.set_storage_full(true)
  hold_vote(tab, [:fish, :cabbage])
  tab.click("On to playtime")
  hold_vote(tab, [:drum, :pond])
  tab.click("On to supper")
  tab.set_storage_full(false)
  hold_vote(tab, [:thistle, :pepper])
  expect stored_text(tab)
    == `{"name":"Kit","seed":1,"offers":[["fish","cabbage"],["drum","pond"],["thistle","pepper"]]}`
}

test "an egg hatches and plays in a browser that won't save anything" {
  tab = open_tab("/")
  tab.set_storage_full(true)
  tab.click("Hatch the egg")
  call_vote_on_first_two(tab)
  tab.click("Diary")
  wait(20s)
  expect tab.count(css(".entry")) == 1 and stored_text(tab) is none
}

test "the page says if a release wasn't saved, and it's saved with the next step" {
  tab = open_album(five_and_kit())
  tab.set_storage_full(true)
  release(tab, "Gerald")
  expect says_unsaved(tab) and stored_text(tab) == text_of(five_and_kit())
  tab.set_storage_full(false)
  release(tab, "Mabel")
  tab.reload()
  tab.click("Album")
  expect names(tab) == ["Rumpus", "Zoë", "Quorum"]
}

test "the notice of a refused release is in the window, however far the album is scrolled" {
  set_time_limit(120s)
  tab = open_family(Week.all.map(history_of))
  tab.resize(320, 640)
  tab.set_storage_full(true)
  tab.click("Album")
  for name in ["Mabel", "Quorum"] {
    tab.scroll_by(css("dialog"), 0.0, 100_000.0)
    wait(1s)
    release(tab, name)
    wait(20s)
    expect is_in_window(tab.bounding_box(css(".toast")), 320, 640)
    tab.click("Dismiss")
    expect not says_unsaved(tab) and tab.count(css(".kinds")) == 1
  }
}
