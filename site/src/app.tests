import json
import test_tabs { BrowserTab, css, open_tab, role }
import ./keeper
import ./rules/family { Family, Save }
import ./rules/life { Life }
import ./saves/families

with test_tabs

test "an egg hatches under the name that it's given, and is still there after a reload" {
  tab = open_tab("/")
  tab.type("Name your chimera", " Mabel ")
  tab.click("Hatch the egg")
  tab.reload()
  expect tab.is_visible(role(:img, "Mabel in the meadow")) and tab.count(css(".head")) == 3
}

test "an egg with no name is called Gerald" {
  tab = open_tab("/")
  tab.type("Name your chimera", "  ")
  tab.click("Hatch the egg")
  expect tab.is_visible(role(:img, "Gerald in the meadow"))
}

test "a save that can't be read leads back to the nest" {
  tab = open_tab("/")
  tab.store(:local, "chimera", `{"name":"Kit","seed":1,"offers":[["pizza"]]}`)
  tab.reload()
  expect tab.is_visible("Hatch the egg")

  tab.click("Hatch the egg")
  expect tab.is_visible(role(:img, "Gerald in the meadow"))
  expect tab.stored(:local, "chimera.unread") == `{"name":"Kit","seed":1,"offers":[["pizza"]]}`
}

test "no run of clicks and reloads breaks the page" {
  set_time_limit(120s)
  keeper.open_kit().run_random_steps(120)
}

fn saved_adults(tab: BrowserTab) -> List<Life> {
  Family(json.decode<Save>(tab.stored(:local, "chimera") else "")).adults()
}

test "no run of clicks and reloads breaks a family's page, or loses an adult unasked" {
  set_time_limit(120s)
  tab = keeper.open_family(families.three_generations())
  var album = saved_adults(tab)
  for _ in 0..80 {
    question = tab.texts(css("[role=alertdialog]")).join("")
    tab.run_random_steps(1)
    now = saved_adults(tab)
    unasked = album.filter(adult => not question.starts_with("Release {adult.name} the "))
    expect now.starts_with(album) or now == unasked
    album = now
  }
}

test "the game goes on when the browser won't save it" {
  tab = keeper.open_kit()
  tab.set_storage_full(true)
  keeper.hold_vote(tab, [:fish, :cabbage])
  tab.click("On to playtime")
  expect tab.is_visible("Butterfly")
}

test "votes that the browser wouldn't save are all saved with the next one that it will" {
  tab = keeper.open_kit()
  tab.set_storage_full(true)
  keeper.hold_vote(tab, [:fish, :cabbage])
  tab.click("On to playtime")
  keeper.hold_vote(tab, [:drum, :pond])
  tab.click("On to supper")
  tab.set_storage_full(false)
  keeper.hold_vote(tab, [:thistle, :pepper])
  expect tab.stored(:local, "chimera")
    == `{"name":"Kit","seed":1,"offers":[["fish","cabbage"],["drum","pond"],["thistle","pepper"]]}`
}

test "an egg hatches and plays in a browser that won't save anything" {
  tab = open_tab("/")
  tab.set_storage_full(true)
  tab.click("Hatch the egg")
  for title in tab.texts(css(".temptation b"))[..2] { tab.click(title) }
  tab.click("Call the vote")
  tab.click("Diary")
  test_tabs.wait(20s)
  expect tab.count(css(".entry")) == 1 and tab.stored(:local, "chimera") is none
}
