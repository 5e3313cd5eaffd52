// The rules, as "How to play" gives them.
import test_tabs { css }
import ../helpers/browser { open_kit }
import ../helpers/keeper { set_out }

with test_tabs

test "reading the rules leaves what was set out" {
  tab = open_kit()
  set_out(tab, [:fish, :cabbage])
  tab.click("How to play")
  expect tab.is_visible("at least 15 trust in every pair")
  tab.press("escape")
  expect tab.count(css("dialog")) == 0 and tab.count(css(".offer")) == 2
}

test "the rules say where trust ends" {
  tab = open_kit()
  tab.click("How to play")
  expect tab.has_text(css("dialog"), "Trust runs from 0 to 20")
}

test "the rules say that an old favor doesn't pay for a fear" {
  tab = open_kit()
  tab.click("How to play")
  expect tab.has_text(css("dialog"), "An old favor doesn't pay for a fear")
}

test "the rules explain families" {
  tab = open_kit()
  tab.click("How to play")
  expect tab.has_text(css("dialog"), "half of the trust that the parent's pair lacked of 20")
}

test "the rules explain releasing" {
  tab = open_kit()
  tab.click("How to play")
  expect tab.has_text(css("dialog"), "It leaves with its diary, and that can't be undone.")
}
