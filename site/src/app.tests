// The whole page, under random clicks. The other page tests are in play/ and saves/.
import test_tabs { css }
import ./helpers/browser { open_family, open_kit, stored_save }
import ./helpers/families { three_generations }
import ./rules/family { Family }

with test_tabs

test "no run of clicks and reloads breaks the page" {
  set_time_limit(120s)
  open_kit().run_random_steps(120)
}

test "no run of clicks and reloads breaks a family's page, or loses an adult unasked" {
  set_time_limit(120s)
  tab = open_family(three_generations())
  var album = Family(stored_save(tab)).adults()
  for _ in 0..80 {
    question = tab.texts(css("[role=alertdialog]")).join("")
    tab.run_random_steps(1)
    now = Family(stored_save(tab)).adults()
    unasked = album.filter(adult => not question.starts_with("Release {adult.name} the "))
    expect now.starts_with(album) or now == unasked
    album = now
  }
}
