// Every screen fits its window, from a small phone up.
import test_tabs { BrowserTab, css, wait }
import ../helpers/browser { open_family, open_kit, store }
import ../helpers/families { after_votes, rumpus_and_scared_pip, text_of, three_generations }
import ../helpers/keeper { set_out }
import ../helpers/robot
import ../rules/heads { Head }
import ../rules/life { History }
import ../saves/weeks { history_of }
import ../story/haggling

with test_tabs

test "the day's plan fits a small phone" {
  tab = open_kit()
  tab.resize(320, 640)
  wait(1s)
  expect not tab.overflows_horizontally(css("html"))
}

test "a long name fits the top of the diary on a phone" {
  tab = open_kit()
  store(tab, `{"name":"WOLFESCHLEGELSTEINHA","seed":1}`)
  tab.resize(320, 640)
  tab.click("Diary")
  wait(1s)
  expect not tab.overflows_horizontally(css("dialog"))
}

fn expect_to_fit(tab: BrowserTab, target: Str) {
  for width in [320, 360, 641, 1001] {
    tab.resize(width, 640)
    expect not tab.overflows_horizontally(css(target))
  }
}

// 641 and 1001 pixels are the narrowest windows that get the two wider layouts.
test "every screen fits in each layout, under the widest name and on a day with a nap" {
  set_time_limit(120s)
  week = history_of(:harmony)
  history = History { ..week, name: "W".repeat(20) }
  tab = open_kit()
  store(tab, text_of([after_votes(history, 16)]))
  set_out(tab, week.offers[16])
  expect_to_fit(tab, "html")
  for step in ["Call the vote", "Skip"] {
    tab.click(step)
    expect_to_fit(tab, "html")
  }

  for book in ["Diary", "How to play"] {
    tab.click(book)
    expect_to_fit(tab, "dialog")
    tab.press("escape")
  }

  store(tab, text_of([history]))
  expect_to_fit(tab, "html")
  tab.click("Raise another")
  expect_to_fit(tab, "html")
}

test "each notice of a damaged save fits in each layout" {
  set_time_limit(120s)
  tab = open_kit([[:fish, :cabbage], [:steak, :boot], [:thistle, :pepper]])
  expect tab.has_text(css(".notice"), "1 of 3")
  expect_to_fit(tab, "html")
  store(tab, "pizza")
  tab.reload()
  expect tab.has_text(css(".notice"), "can't be read")
  expect_to_fit(tab, "html")
}

test "a head that's too scared fits the panel for ties in each layout" {
  tab = open_family(rumpus_and_scared_pip())
  set_out(tab, [:flute, :pond])
  expect tab.has_text(css(".queue"), "too scared")
  expect_to_fit(tab, ".queue, .queue li")
}

fn expect_bubbles_to_fit(tab: BrowserTab) {
  scene = tab.bounding_box(css(".scene"))
  bubbles = tab.bounding_boxes(css(".bubble"))
  for bubble in bubbles {
    expect bubbles.count(other => other.overlaps(bubble)) == 1
    expect bubble.y >= scene.y and bubble.x >= scene.x
    expect bubble.x + bubble.width <= scene.x + scene.width
  }
}

// An egg, and a vote on its last day at which the head faces a fear for a head that it owes.
table late_fear(head: Head) -> (Int, Int) {
  :lion  => (2, 24)
  :goat  => (5, 27)
  :snake => (11, 24)
}

// The bubbles have least room on the last day, when the chimera is tallest.
test "the price of a fear and the agreement to it fit a small phone, and so does the result" {
  set_time_limit(120s)
  tab = open_kit()
  tab.resize(320, 640)
  for head in Head.all {
    (seed, turn) = late_fear(head)
    week = robot.raise(seed, :casual)
    episode = week.replay().episodes[turn]
    store(tab, text_of([after_votes(week, turn)]))

    set_out(tab, episode.offers)
    tab.click("Call the vote")
    while tab.count(css(".talks p")) < haggling.lines(episode).size { wait(1s) }
    wait(500ms)
    expect tab.has_text(css(".bubble.{head.name}"), "cover a fear")
    expect tab.count(css(".bubble")) == 2

    expect_bubbles_to_fit(tab)

    wait(2s)
    expect tab.has_text(css(".notes"), "{head.title} still owes")
    expect not tab.overflows_horizontally(css("html"))
  }
}

fn widely_named(histories: [History]) -> List<History> {
  histories.map(history => History { ..history, name: "W".repeat(20) })
}

test "the two eggs, the album and an heir's week fit in each layout, under the widest names" {
  set_time_limit(120s)
  tab = open_family(widely_named(three_generations(votes: 4)))
  set_out(tab, [:steak, :cream])
  for step in ["Call the vote", "Skip", "New egg"] {
    tab.click(step)
    expect_to_fit(tab, "html")
  }

  tab.click("Album")
  expect_to_fit(tab, "dialog")
  tab.click(css(".keepsake:first-of-type button", text: "Diary"))
  expect tab.count(css(".preface")) == 1
  expect_to_fit(tab, "dialog dialog")
}

test "bubbles that name an ancestor stay in the scene, on the first day and the last" {
  set_time_limit(120s)
  kit = three_generations()[1]
  for votes in [0, 24] {
    young = after_votes(kit, votes)
    tab = open_family(widely_named([history_of(:go_between), young]))
    expect tab.texts(css(".bubble")).any(words => words.contains("W's week"))
    for width in [320, 641] {
      tab.resize(width, 640)
      wait(1s)
      expect_bubbles_to_fit(tab)
    }

    tab.close()
  }
}

test "the Release button and its question fit in each layout, under the widest name" {
  set_time_limit(120s)
  tab = open_family(widely_named([history_of(:harmony)]))
  tab.click("Album")
  expect_to_fit(tab, ".keepsake header")
  tab.click(css("button", text: "Release"))
  expect_to_fit(tab, "[role=alertdialog]")
  tab.resize(320, 640)
  wait(1s)
  question = tab.bounding_box(css("[role=alertdialog]"))
  expect question.x >= 0.0 and question.x + question.width <= 320.0
}

test "the bubbles sit side by side inside the scene, on a laptop and on a phone" {
  tab = open_kit([[:fish, :cabbage]])
  set_out(tab, [:yarn, :drum])
  for width in [1280, 360] {
    tab.resize(width, 800)
    wait(1s)
    scene = tab.bounding_box(css(".scene"))
    goat = tab.bounding_box(css(".bubble.goat"))
    lion = tab.bounding_box(css(".bubble.lion"))
    snake = tab.bounding_box(css(".bubble.snake"))
    expect goat.x + goat.width <= lion.x and lion.x + lion.width <= snake.x
    expect [goat, lion, snake].all(bubble => bubble.y >= scene.y)
    expect not tab.overflows_horizontally(css("html"))
  }
}
