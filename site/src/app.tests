import test_tabs { css, open_tab, role }
import ./helpers/browser { open_family, open_kit, stored_save }
import ./helpers/families { three_generations }
import ./rules/family { Family }

with test_tabs

test "an egg hatches under the name that it's given, and is still there after a reload" {
  tab = open_tab("/")
  tab.type("Name your chimera", " Mabel ")
  tab.click("Hatch the egg")
  tab.reload()
  expect tab.is_visible(role(:img, "Mabel in the meadow")) and tab.count(css(".head")) == 3
}

test "an egg with no name is called Gerald" {
  tab = open_tab("/")
  tab.type("Name your chimera", "  ")
  tab.click("Hatch the egg")
  expect tab.is_visible(role(:img, "Gerald in the meadow"))
}

test "no run of clicks and reloads breaks the page" {
  set_time_limit(120s)
  open_kit().run_random_steps(120)
}

test "no run of clicks and reloads breaks a family's page, or loses an adult unasked" {
  set_time_limit(120s)
  tab = open_family(three_generations())
  var album = Family(stored_save(tab)).adults()
  for _ in 0..80 {
    question = tab.texts(css("[role=alertdialog]")).join("")
    tab.run_random_steps(1)
    now = Family(stored_save(tab)).adults()
    unasked = album.filter(adult => not question.starts_with("Release {adult.name} the "))
    expect now.starts_with(album) or now == unasked
    album = now
  }
}
