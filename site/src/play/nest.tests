// The eggs that the nest offers, and its warning.
import test_tabs { BrowserTab, css }
import ../helpers/browser { open_family, open_kit, open_nest, stored_save, stored_text }
import ../helpers/families { nearly_grown_mabel, three_generations }
import ../helpers/reading { inherited_trust, trust }
import ../rules/life { History }
import ../saves/weeks { history_of }

with test_tabs

// Each head's fears, in the order of hatching.
fn fears(tab: BrowserTab) -> List<Text> {
  ["lion", "goat", "snake"].map(head => tab.texts(css(".dreads.{head} li")).join(", "))
}

fn favors(tab: BrowserTab) -> List<Text> { tab.texts(css(".debts li")) }

test "there's one egg until a chimera has grown up" {
  tab = open_kit()
  tab.click("New egg")
  expect tab.is_visible("Hatch the egg") and not tab.is_visible("Hatch the heir")
  expect tab.texts(css(".second-thoughts")) == ["A new egg takes the place of Kit. Keep Kit"]
}

test "the nest shows an adult's heir without a warning, and hatches it with a fresh seed" {
  tab = open_nest([history_of(:harmony)])
  expect tab.texts(css(".second-thoughts")) == ["Back to Mabel"] and tab.is_visible("Mabel's heir")
  expect inherited_trust(tab) == "0 0 0" and tab.count(css(".dreads .new")) == 0
  expect favors(tab) == [
    "Lion owes Snake for the yarn in Mabel's week.",
    "Lion owes Goat for the box in Mabel's week.",
  ]

  tab.type("Name your chimera", "Kit")
  tab.click("Hatch the heir")
  expect tab.texts(css(".today p")) == ["Day 1 of 7 Kit the hatchling"]
  expect trust(tab) == "0 0 0" and tab.count(css(".inherited")) == 2
  expect stored_save(tab).earlier == [history_of(:harmony)]
  expect stored_save(tab).latest.value.seed != history_of(:harmony).seed
}

test "an heir may have few fears and many favors" {
  tab = open_nest([history_of(:committee)])
  expect fears(tab) == ["Sugar mouse, Pond", "Nothing", "Old boot, Drum"]
    and inherited_trust(tab) == "0 3 3"
  expect favors(tab).size == 7
  expect favors(tab).count(favor => favor.starts_with("Lion owes Goat")) == 3
  expect favors(tab).count(favor => favor.starts_with("Lion owes Snake")) == 2
}

test "new fears are marked, and so are friends" {
  tab = open_nest([history_of(:quarrel)])
  expect fears(tab) == [
    "Sugar mouse, Pond, Flute new, Roof",
    "Steak, Butterfly, Box new, Urn",
    "Old boot, Drum, Cave",
  ]
  expect tab.texts(css(".levels li"))
    == ["Lion and Goat 9", "Lion and Snake 10 friends", "Goat and Snake 7"]
  expect favors(tab) == ["Snake owes Goat for the flute in Rumpus's week."]
}

fn expect_kits_heir(tab: BrowserTab) {
  expect tab.is_visible("Kit's heir") and inherited_trust(tab) == "10 1 10"
  expect fears(tab)[1] == "Steak, Fish new"
  expect favors(tab) == [
    "Goat owes Snake for the drum in Gerald's week.",
    "Lion owes Snake for the box in Kit's week.",
    "Goat owes Snake for the crag in Kit's week.",
    "Lion owes Snake for the box in Kit's week.",
  ]
}

test "a wild egg replaces the young one, after a warning, and the same heir is still on offer" {
  expect_kits_heir(open_nest(three_generations()[..2]))
  tab = open_nest(three_generations())
  expect tab.texts(css(".second-thoughts")) == ["A new egg takes the place of Pip. Keep Pip"]
  tab.click("Hatch a wild egg")
  expect trust(tab) == "4 4 4" and tab.is_visible("All square")
  expect stored_save(tab).earlier == three_generations()[..2]
    and not stored_save(tab).latest.value.is_heir

  tab.click("New egg")
  expect_kits_heir(tab)
}

test "Enter hatches the heir, in place of a young one" {
  tab = open_nest(three_generations())
  tab.press_in("Name your chimera", "enter")
  expect trust(tab) == "10 1 10"
  expect stored_save(tab).earlier == three_generations()[..2]
}

fn is_above(tab: BrowserTab, upper: Str, lower: Str) -> Bool {
  box = tab.bounding_box(upper)
  box.y + box.height <= tab.bounding_box(lower).y
}

test "the warning comes before the name and the eggs, and Keep goes back to the last vote" {
  set_time_limit(120s)
  has_adult = each(false, true)
  elders: List<History> = if has_adult { [history_of(:quarrel)] } else { [] }
  eggs: List<Str> = if has_adult {
    ["Hatch the heir", "Hatch a wild egg"]
  } else {
    ["Hatch the egg"]
  }

  tab = open_family(elders + [nearly_grown_mabel()])
  (game, before) = (tab.screen(), stored_text(tab))
  for (width, height) in [(320, 640), (390, 664), (1280, 585)] {
    tab.resize(width, height)
    tab.click("New egg")
    expect tab.texts(css(".second-thoughts")) == ["A new egg takes the place of Mabel. Keep Mabel"]
    expect is_above(tab, css(".second-thoughts"), css("input"))
    for egg in eggs { expect is_above(tab, css(".second-thoughts"), egg) }
    tab.click("Keep Mabel")
    expect tab.screen() == game and stored_text(tab) == before
  }
}

test "in any nest that would replace a chimera, every other control is below the warning" {
  set_time_limit(120s)
  young = History { name: each("K", "W".repeat(20)), seed: 1 }
  tab = open_family(three_generations()[..each(0, 2)] + [young])
  tab.click("New egg")
  expect tab.has_text(css(".second-thoughts"), "takes the place of {young.name}. Keep")
  for width in [320, 360, 480, 640, 641, 800, 1001, 1280, 1920] {
    tab.resize(width, 640)
    warning = tab.bounding_box(css(".second-thoughts"))
    for control in tab.bounding_boxes(css("main :is(input, button):not(.second-thoughts *)")) {
      expect warning.y + warning.height <= control.y
    }
  }
}
