// The two eggs.
import test_tabs { BrowserTab, css }
import ./helpers/browser { open_family, open_kit, stored_save, stored_text }
import ./helpers/families { mabels_last_vote, nearly_grown_mabel, three_generations }
import ./helpers/keeper { hold_vote }
import ./helpers/reading { inherited_trust, trust }
import ./rules/life { History }
import ./saves/weeks { history_of }

with test_tabs

fn nest_of(histories: [History]) -> BrowserTab {
  tab = open_family(histories)
  tab.click("New egg")
  tab
}

// Each head's fears, in the order of hatching.
fn fears(tab: BrowserTab) -> List<Text> {
  ["lion", "goat", "snake"].map(head => tab.texts(css(".dreads.{head} li")).join(", "))
}

fn favors(tab: BrowserTab) -> List<Text> { tab.texts(css(".debts li")) }

test "there's one egg until a chimera has grown up" {
  tab = open_kit()
  tab.click("New egg")
  expect tab.is_visible("Hatch the egg") and not tab.is_visible("Hatch the heir")
  expect tab.texts(css(".second-thoughts")) == ["A new egg takes the place of Kit. Keep Kit"]
}

test "the nest shows an adult's heir without a warning, and hatches it with a fresh seed" {
  tab = nest_of([history_of(:harmony)])
  expect tab.texts(css(".second-thoughts")) == ["Back to Mabel"] and tab.is_visible("Mabel's heir")
  expect inherited_trust(tab) == "0 0 0" and tab.count(css(".dreads .new")) == 0
  expect favors(tab) == [
    "Lion owes Snake for the yarn in Mabel's week.",
    "Lion owes Goat for the box in Mabel's week.",
  ]

  tab.type("Name your chimera", "Kit")
  tab.click("Hatch the heir")
  expect tab.texts(css(".today p")) == ["Day 1 of 7 Kit the hatchling"]
  expect trust(tab) == "0 0 0" and tab.count(css(".inherited")) == 2
  expect stored_save(tab).earlier == [history_of(:harmony)]
  expect stored_save(tab).latest.value.seed != history_of(:harmony).seed
}

test "an heir may have few fears and many favors" {
  tab = nest_of([history_of(:committee)])
  expect fears(tab) == ["Sugar mouse, Pond", "Nothing", "Old boot, Drum"]
    and inherited_trust(tab) == "0 3 3"
  expect favors(tab).size == 7
  expect favors(tab).count(favor => favor.starts_with("Lion owes Goat")) == 3
  expect favors(tab).count(favor => favor.starts_with("Lion owes Snake")) == 2
}

test "new fears are marked, and so are friends" {
  tab = nest_of([history_of(:quarrel)])
  expect fears(tab) == [
    "Sugar mouse, Pond, Flute new, Roof",
    "Steak, Butterfly, Box new, Urn",
    "Old boot, Drum, Cave",
  ]
  expect tab.texts(css(".levels li"))
    == ["Lion and Goat 9", "Lion and Snake 10 friends", "Goat and Snake 7"]
  expect favors(tab) == ["Snake owes Goat for the flute in Rumpus's week."]
}

fn expect_kits_heir(tab: BrowserTab) {
  expect tab.is_visible("Kit's heir") and inherited_trust(tab) == "10 1 10"
  expect fears(tab)[1] == "Steak, Fish new"
  expect favors(tab) == [
    "Goat owes Snake for the drum in Gerald's week.",
    "Lion owes Snake for the box in Kit's week.",
    "Goat owes Snake for the crag in Kit's week.",
    "Lion owes Snake for the box in Kit's week.",
  ]
}

test "a wild egg replaces the young one, after a warning, and the same heir is still on offer" {
  expect_kits_heir(nest_of(three_generations()[..2]))
  tab = nest_of(three_generations())
  expect tab.texts(css(".second-thoughts")) == ["A new egg takes the place of Pip. Keep Pip"]
  tab.click("Hatch a wild egg")
  expect trust(tab) == "4 4 4" and tab.is_visible("All square")
  expect stored_save(tab).earlier == three_generations()[..2]
    and not stored_save(tab).latest.value.is_heir

  tab.click("New egg")
  expect_kits_heir(tab)
}

test "Enter hatches the heir, in place of a young one" {
  tab = nest_of(three_generations())
  tab.press_in("Name your chimera", "enter")
  expect trust(tab) == "10 1 10"
  expect stored_save(tab).earlier == three_generations()[..2]
}

fn suggestion(tab: BrowserTab) -> Text? { tab.attribute(css("input"), "placeholder") }

test "an unnamed egg is Gerald if no adult is, even in place of a young Gerald" {
  tab = nest_of([history_of(:harmony), History { name: "Gerald", seed: 1 }])
  expect suggestion(tab) == "Gerald"
  tab.click("Hatch the heir")
  expect stored_save(tab).latest.value.name == "Gerald" and stored_save(tab).latest.value.is_heir
}

test "with Gerald in the album, either egg is Gerald 2, unless a name is typed" {
  for button in ["Hatch the heir", "Hatch a wild egg"] {
    for (typed, name) in [("", "Gerald 2"), ("   ", "Gerald 2"), ("Gerald", "Gerald")] {
      tab = nest_of([history_of(:go_between)])
      expect suggestion(tab) == "Gerald 2"
      tab.type("Name your chimera", typed)
      tab.click(button)
      expect stored_save(tab).latest.value.name == name
      expect stored_save(tab).earlier == [history_of(:go_between)]
      tab.close()
    }
  }
}

test "once Gerald 2 has grown up, the field suggests Gerald 3" {
  young = History { ..nearly_grown_mabel(), name: "Gerald 2" }
  tab = nest_of([history_of(:go_between), young])
  expect suggestion(tab) == "Gerald 2"
  tab.click("Keep Gerald 2")
  hold_vote(tab, mabels_last_vote())
  tab.click("New egg")
  expect suggestion(tab) == "Gerald 3"
}

fn is_above(tab: BrowserTab, upper: Str, lower: Str) -> Bool {
  box = tab.bounding_box(upper)
  box.y + box.height <= tab.bounding_box(lower).y
}

test "the warning comes before the name and the eggs, and Keep goes back to the last vote" {
  set_time_limit(120s)
  has_adult = each(false, true)
  elders: List<History> = if has_adult { [history_of(:quarrel)] } else { [] }
  eggs: List<Str> = if has_adult {
    ["Hatch the heir", "Hatch a wild egg"]
  } else {
    ["Hatch the egg"]
  }

  tab = open_family(elders + [nearly_grown_mabel()])
  (game, before) = (tab.screen(), stored_text(tab))
  for (width, height) in [(320, 640), (390, 664), (1280, 585)] {
    tab.resize(width, height)
    tab.click("New egg")
    expect tab.texts(css(".second-thoughts")) == ["A new egg takes the place of Mabel. Keep Mabel"]
    expect is_above(tab, css(".second-thoughts"), css("input"))
    for egg in eggs { expect is_above(tab, css(".second-thoughts"), egg) }
    tab.click("Keep Mabel")
    expect tab.screen() == game and stored_text(tab) == before
  }
}
