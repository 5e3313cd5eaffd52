import test_tabs { css, open_tab, role, wait }
import ./helpers/browser {
  open_family, open_kit, open_save, set_aside_text, stored_save, stored_text,
}
import ./helpers/families { three_generations }
import ./helpers/keeper { call_vote_on_first_two, hold_vote }
import ./rules/family { Family }

with test_tabs

test "an egg hatches under the name that it's given, and is still there after a reload" {
  tab = open_tab("/")
  tab.type("Name your chimera", " Mabel ")
  tab.click("Hatch the egg")
  tab.reload()
  expect tab.is_visible(role(:img, "Mabel in the meadow")) and tab.count(css(".head")) == 3
}

test "an egg with no name is called Gerald" {
  tab = open_tab("/")
  tab.type("Name your chimera", "  ")
  tab.click("Hatch the egg")
  expect tab.is_visible(role(:img, "Gerald in the meadow"))
}

test "a save that can't be read leads back to the nest" {
  tab = open_save(`{"name":"Kit","seed":1,"offers":[["pizza"]]}`)
  expect tab.is_visible("Hatch the egg")

  tab.click("Hatch the egg")
  expect tab.is_visible(role(:img, "Gerald in the meadow"))
  expect set_aside_text(tab) == `{"name":"Kit","seed":1,"offers":[["pizza"]]}`
}

test "no run of clicks and reloads breaks the page" {
  set_time_limit(120s)
  open_kit().run_random_steps(120)
}

test "no run of clicks and reloads breaks a family's page, or loses an adult unasked" {
  set_time_limit(120s)
  tab = open_family(three_generations())
  var album = Family(stored_save(tab)).adults()
  for _ in 0..80 {
    question = tab.texts(css("[role=alertdialog]")).join("")
    tab.run_random_steps(1)
    now = Family(stored_save(tab)).adults()
    unasked = album.filter(adult => not question.starts_with("Release {adult.name} the "))
    expect now.starts_with(album) or now == unasked
    album = now
  }
}

test "the game goes on when the browser won't save it" {
  tab = open_kit()
  tab.set_storage_full(true)
  hold_vote(tab, [:fish, :cabbage])
  tab.click("On to playtime")
  expect tab.is_visible("Butterfly")
}

test "votes that the browser wouldn't save are all saved with the next one that it will" {
  tab = open_kit()
  tab.set_storage_full(true)
  hold_vote(tab, [:fish, :cabbage])
  tab.click("On to playtime")
  hold_vote(tab, [:drum, :pond])
  tab.click("On to supper")
  tab.set_storage_full(false)
  hold_vote(tab, [:thistle, :pepper])
  expect stored_text(tab)
    == `{"name":"Kit","seed":1,"offers":[["fish","cabbage"],["drum","pond"],["thistle","pepper"]]}`
}

test "an egg hatches and plays in a browser that won't save anything" {
  tab = open_tab("/")
  tab.set_storage_full(true)
  tab.click("Hatch the egg")
  call_vote_on_first_two(tab)
  tab.click("Diary")
  wait(20s)
  expect tab.count(css(".entry")) == 1 and stored_text(tab) is none
}
