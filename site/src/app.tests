import test_tabs { css, open_tab, role }
import ./keeper

with test_tabs

test "an egg hatches under the name that it's given, and is still there after a reload" {
  tab = open_tab("/")
  tab.type("Name your chimera", " Mabel ")
  tab.click("Hatch the egg")
  tab.reload()
  expect tab.is_visible(role(:img, "Mabel in the meadow")) and tab.count(css(".head")) == 3
}

test "an egg with no name is called Gerald" {
  tab = open_tab("/")
  tab.type("Name your chimera", "  ")
  tab.click("Hatch the egg")
  expect tab.is_visible(role(:img, "Gerald in the meadow"))
}

test "a save that can't be read leads back to the nest" {
  tab = open_tab("/")
  tab.store(:local, "chimera", `{"name":"Kit","seed":1,"offers":[["pizza"]]}`)
  tab.reload()
  expect tab.is_visible("Hatch the egg")
}

test "no run of clicks and reloads breaks the page" {
  set_time_limit(120s)
  keeper.open_kit().run_random_steps(120)
}

test "the game goes on when the browser won't save it" {
  tab = keeper.open_kit()
  tab.set_storage_full(true)
  keeper.hold_vote(tab, [:fish, :cabbage])
  tab.click("On to playtime")
  expect tab.is_visible("Butterfly")
}
