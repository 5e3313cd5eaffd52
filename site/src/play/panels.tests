// The panels for trust, favors and the stomach. ties.tests has the one for ties.
import test_tabs { css }
import ../helpers/browser { open_kit }
import ../helpers/keeper { set_out }
import ../helpers/reading { trust }
import ../helpers/robot

with test_tabs

test "the figures change when the talks end, and not before" {
  tab = open_kit()
  set_out(tab, [:fish, :cabbage])
  tab.click("Call the vote")
  expect trust(tab) == "4 4 4" and tab.is_visible("All square")
  expect tab.is_visible("1 of 6 full")

  tab.click("Skip")
  expect tab.texts(css(".pair p")) == ["Lion and Goat 3", "Lion and Snake 6", "Goat and Snake 3"]
  expect tab.attribute(css("#trust-lion_snake .fill"), "style") is some(style)
    and style.contains("30%")
  expect tab.texts(css(".queue li")) == ["Goat waited 1", "Snake waited 1", "Lion waited 0"]
  expect tab.is_visible("3 of 6 full") and tab.count(css("#stomach [data-thing=fish]")) == 2
}

test "a favor is drawn from its debtor to its creditor, with what it was for" {
  tab = open_kit([[:fish, :cabbage]])
  expect tab.is_visible("1 owed · 1 due")
  expect tab.texts(css(".account")) == ["owes 0 · due 0", "owes 1 · due 0", "owes 0 · due 1"]
  expect tab.attribute(css("#favors svg"), "aria-label") == "Lion owes Snake for the fish."
  expect tab.count(css(".debt")) == 1 and tab.count(css(".debt.lion [data-thing=fish]")) == 1

  // Snake is below Lion and to its right.
  expect tab.attribute(css(".debt"), "transform") is some(transform)
    and transform.contains("rotate(53")
}

test "a favor that's been called in is struck out" {
  tab = open_kit([[:fish, :cabbage], [:drum, :pond], [:thistle, :pepper]])
  expect tab.is_visible("0 owed · 0 due") and tab.count(css(".debt")) == 0
}

test "a head that owes both of the others has two arrows, which share out its coins" {
  tab = open_kit(robot.raise(1, :attentive).offers[..26])
  expect tab.texts(css(".account")) == ["owes 1 · due 1", "owes 0 · due 4", "owes 4 · due 0"]
  expect tab.count(css(".debt.snake")) == 2 and tab.count(css(".debt.snake [data-thing]")) == 4
}

test "the wings grow with the weakest pair's trust" {
  tab = open_kit([[:fish, :cabbage]])

  // That's 3 out of 20, on a scale from 0.4 to 1.25.
  expect tab.count(css(`.wing[transform$="scale(0.53)"]`)) == 2
}
