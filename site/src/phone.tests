import test_tabs { css, wait }
import ./keeper { open_kit }

with test_tabs

test "the day's plan fits a small phone" {
  tab = open_kit()
  tab.resize(320, 640)
  wait(1s)
  expect not tab.overflows_horizontally(css("html"))
}

test "a long name fits the top of the diary on a phone" {
  tab = open_kit()
  tab.store(:local, "chimera", `{"name":"WOLFESCHLEGELSTEINHA","seed":1}`)
  tab.resize(320, 640)
  tab.click("Diary")
  wait(1s)
  expect not tab.overflows_horizontally(css("dialog"))
}
