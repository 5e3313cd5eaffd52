import json
import test_tabs { BrowserTab, css, wait }
import ./keeper { open_kit, set_out }
import ./rules/life { History }
import ./saves/weeks { Week }

with test_tabs

test "the day's plan fits a small phone" {
  tab = open_kit()
  tab.resize(320, 640)
  wait(1s)
  expect not tab.overflows_horizontally(css("html"))
}

test "a long name fits the top of the diary on a phone" {
  tab = open_kit()
  tab.store(:local, "chimera", `{"name":"WOLFESCHLEGELSTEINHA","seed":1}`)
  tab.resize(320, 640)
  tab.click("Diary")
  wait(1s)
  expect not tab.overflows_horizontally(css("dialog"))
}

fn expect_to_fit(tab: BrowserTab, target: Str) {
  for width in [320, 360, 641, 1001] {
    tab.resize(width, 640)
    expect not tab.overflows_horizontally(css(target))
  }
}

// 641 and 1001 pixels are the narrowest windows that get the two wider layouts.
test "every screen fits in each layout, under the widest name and on a day with a nap" {
  set_time_limit(120s)
  week = json.decode<History>(Week.harmony.save())
  history = History { ..week, name: "W".repeat(20) }
  tab = open_kit()
  tab.store(:local, "chimera", json.encode(History { ..history, offers: week.offers[..16].list() }))
  set_out(tab, week.offers[16])
  expect_to_fit(tab, "html")
  for step in ["Call the vote", "Skip"] {
    tab.click(step)
    expect_to_fit(tab, "html")
  }

  for book in ["Diary", "How to play"] {
    tab.click(book)
    expect_to_fit(tab, "dialog")
    tab.press("escape")
  }

  tab.store(:local, "chimera", json.encode(history))
  expect_to_fit(tab, "html")
  tab.click("Raise another")
  expect_to_fit(tab, "html")
}
