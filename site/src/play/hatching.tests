// What a hatching replaces, and how the game opens. keyboard.tests tries every way to hatch.
import test_tabs { css, wait }
import ../helpers/browser { open_family, open_kit }
import ../helpers/keeper { hatch_by, scroll_to_bottom_of_nest, set_out }
import ../helpers/reading { is_in_window, trust }
import ../helpers/robot
import ../saves/weeks { history_of }

with test_tabs

test "the old pet stays on show until another egg is hatched" {
  tab = open_kit(robot.raise(1, :careless).offers)
  tab.click("Raise another")
  tab.click("Back to Kit")
  expect tab.is_visible("Kit the Walking Argument")

  tab.click("Raise another")
  tab.click("Hatch a wild egg")
  expect tab.texts(css(".today p")) == ["Day 1 of 7 Gerald the hatchling"]
  expect trust(tab) == "4 4 4"
}

test "a new egg that's hatched during the talks starts clean" {
  tab = open_kit()
  set_out(tab, [:fish, :cabbage])
  tab.click("Call the vote")
  tab.click("New egg")
  tab.click("Hatch the egg")
  wait(3s)
  expect tab.is_disabled("Call the vote") and tab.count(css(".offer")) == 0
}

test "a hatching at the bottom of the nest shows the title and the whole meadow" {
  set_time_limit(120s)
  tab = open_family([history_of(:quarrel)])
  tab.resize(360, 640)
  tab.click("Raise another")
  scroll_to_bottom_of_nest(tab)
  hatch_by(tab, each("Hatch a wild egg", "Hatch the heir", "Name your chimera"))
  expect tab.is_visible("Call the vote")
  for part in ["h1", ".scene"] { expect is_in_window(tab.bounding_box(css(part)), 360, 640) }
}
