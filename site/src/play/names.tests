// What an egg is called.
import test_tabs { BrowserTab, css, open_tab, role }
import ../helpers/browser { open_nest, stored_save }
import ../helpers/families { mabels_last_vote, nearly_grown_mabel }
import ../helpers/keeper { hold_vote }
import ../rules/life { History }
import ../saves/weeks { history_of }

with test_tabs

test "an egg hatches under the name that it's given, and is still there after a reload" {
  tab = open_tab("/")
  tab.type("Name your chimera", " Mabel ")
  tab.click("Hatch the egg")
  tab.reload()
  expect tab.is_visible(role(:img, "Mabel in the meadow")) and tab.count(css(".head")) == 3
}

test "an egg with no name is called Gerald" {
  tab = open_tab("/")
  tab.type("Name your chimera", "  ")
  tab.click("Hatch the egg")
  expect tab.is_visible(role(:img, "Gerald in the meadow"))
}

fn suggestion(tab: BrowserTab) -> Text? { tab.attribute(css("input"), "placeholder") }

test "an unnamed egg is Gerald if no adult is, even in place of a young Gerald" {
  tab = open_nest([history_of(:harmony), History { name: "Gerald", seed: 1 }])
  expect suggestion(tab) == "Gerald"
  tab.click("Hatch the heir")
  expect stored_save(tab).latest.value.name == "Gerald" and stored_save(tab).latest.value.is_heir
}

test "with Gerald in the album, either egg is Gerald 2, unless a name is typed" {
  for button in ["Hatch the heir", "Hatch a wild egg"] {
    for (typed, name) in [("", "Gerald 2"), ("   ", "Gerald 2"), ("Gerald", "Gerald")] {
      tab = open_nest([history_of(:go_between)])
      expect suggestion(tab) == "Gerald 2"
      tab.type("Name your chimera", typed)
      tab.click(button)
      expect stored_save(tab).latest.value.name == name
      expect stored_save(tab).earlier == [history_of(:go_between)]
      tab.close()
    }
  }
}

test "once Gerald 2 has grown up, the field suggests Gerald 3" {
  young = History { ..nearly_grown_mabel(), name: "Gerald 2" }
  tab = open_nest([history_of(:go_between), young])
  expect suggestion(tab) == "Gerald 2"
  tab.click("Keep Gerald 2")
  hold_vote(tab, mabels_last_vote())
  tab.click("New egg")
  expect suggestion(tab) == "Gerald 3"
}
