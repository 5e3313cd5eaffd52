// A tab that's frozen, or in the back/forward cache, doesn't hear what other tabs save.
import test_tabs { css, open_tab }
import ../keeper { hold_vote, open_kit }
import ./weeks { Week }

with test_tabs

test "a vote in a tab that has fallen behind doesn't wipe out the week played in another" {
  tab = open_kit()
  tab.store(:local, "chimera", Week.harmony.save(), is_heard: false)
  hold_vote(tab, [:fish, :cabbage])
  expect tab.stored(:local, "chimera") == Week.harmony.save()
  expect tab.texts(css(".epilogue h2")) == ["Mabel the Three-Part Harmony"]
}

test "an egg doesn't take the place of a chimera that its nest never warned of" {
  tab = open_tab("/")
  tab.store(:local, "chimera", Week.harmony.save(), is_heard: false)
  tab.click("Hatch the egg")
  expect tab.stored(:local, "chimera") == Week.harmony.save()
  expect tab.texts(css(".epilogue h2")) == ["Mabel the Three-Part Harmony"]
}
