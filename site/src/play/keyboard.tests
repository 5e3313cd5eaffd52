// Play by keyboard.
import test_tabs { BrowserTab, css, wait }
import ../helpers/browser { open_family, store }
import ../helpers/families { three_generations, wild_kit }
import ../helpers/keeper { hatch_by, scroll_to_bottom_of_nest }
import ../helpers/reading { has_kinds, names }
import ../saves/weeks { history_of }

with test_tabs

type Hatching = saved | refused | dropped

test "however an egg is hatched, the game opens at the top, and the keyboard plays on from there" {
  set_time_limit(120s)
  (adults, control) = each(
    (0, "Hatch the egg"),
    (0, "Name your chimera"),
    (2, "Hatch the heir"),
    (2, "Hatch a wild egg"),
    (2, "Name your chimera"),
  )
  hatching = each(Hatching.all)
  (width, height) = each((320, 568), (740, 340))
  tab = open_family(three_generations()[..adults] + [wild_kit()])
  tab.resize(width, height)
  tab.click("New egg")
  scroll_to_bottom_of_nest(tab)
  match hatching {
    :saved => {}
    :refused => tab.set_storage_full(true)
    :dropped => store(tab, `{"name":"Pip","seed":2}`, is_heard: false)
  }

  hatch_by(tab, control)
  expect tab.bounding_box(css(".page")).y == 0.0

  // That sets out the first two of the four cards, and calls the vote.
  for key in ["tab", "space", "tab", "space", "tab", "tab", "tab", "enter"] { tab.press(key) }
  expect tab.count(css(".talks, .result")) == 1
}

fn press_all(tab: BrowserTab, keys: [Str]) {
  for key in keys {
    tab.press(key)
    wait(1s)
  }
}

test "the keyboard alone can empty the album, and never loses its place" {
  tab = open_family([history_of(:harmony), history_of(:left_out), history_of(:quarrel)])
  tab.focus("Album")
  press_all(tab, ["enter", "tab", "tab", "enter"])
  expect tab.is_focused("Cancel")
  press_all(tab, ["enter"])
  expect tab.is_focused("Release Rumpus") and has_kinds(tab, 3)

  press_all(tab, ["tab", "tab", "space", "tab", "enter"])
  expect names(tab) == ["Rumpus", "Mabel"] and tab.is_focused("Release Rumpus")
  press_all(tab, ["enter", "tab", "enter"])
  expect names(tab) == ["Mabel"] and tab.count(css(".booklet:focus-within")) == 1
  press_all(tab, ["tab", "tab"])
  expect tab.is_focused("Release Mabel")
  press_all(tab, ["enter", "tab", "enter"])
  expect has_kinds(tab, 0) and tab.count(css(".booklet:focus-within")) == 1
  press_all(tab, ["escape"])
  expect tab.is_visible("Hatch the egg") and tab.is_focused("Album")
}
