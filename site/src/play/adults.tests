// How a week ends.
import test_tabs { css }
import ../helpers/browser { open_family, open_kit, open_save }
import ../helpers/keeper { hold_vote }
import ../helpers/reading { notes, trust }
import ../helpers/robot
import ../saves/weeks { Week, history_of }

with test_tabs

test "a week that just reaches 15 trust ends in flight, with figures that match its reports" {
  set_time_limit(120s)
  tab = open_kit()
  var reported = List<Text>()
  for turn, offers in robot.raise(1, :attentive).offers {
    hold_vote(tab, offers)
    reported.append(notes(tab))
    next_steps = ["On to playtime", "On to supper", "On to bedtime", "Sleep till morning"]
    tab.click(if turn == 27 { "Meet the adult" } else { next_steps[turn % 4] })
  }

  expect trust(tab) == "20 18 15"
  expect tab.is_visible("Kit the Three-Part Harmony") and tab.count(css(".flying")) == 1
  expect not tab.is_visible("Call the vote")

  fears = reported.count(note => note.contains("earns two favors"))
  figures = [
    reported.count(note => note.contains("earns a favor")) + 2 * fears,
    reported.count(note => note.contains("calls in a favor")),
    fears,
    reported.count(note => note.contains("sulks at")),
    reported.count(note => note.contains("sours every pair")),
  ]
  expect tab.texts(css("dd")) == figures.map(figure => "{figure}")
}

test "a week that neglects one pair ends on the ground, and the story names them" {
  tab = open_kit(robot.raise(1, :casual).offers)
  expect tab.texts(css(".pair p"))
    == ["Lion and Goat friends 20", "Lion and Snake friends 13", "Goat and Snake 0"]
  expect tab.is_visible("Kit the Awkward Sandwich") and tab.count(css(".flying")) == 0
  expect tab.has_text(css(".epilogue"), "Goat and Snake only speak through Lion")
  expect tab.texts(css(".bubble.goat")) == ["Goat: Lion, tell that one to move over."]
}

test "an adult that flies has its own story, last words and figures" {
  tab = open_family([history_of(:harmony)])
  expect tab.texts(css(".epilogue p"))[0].starts_with("Flying takes three heads")
  expect tab.texts(css(".bubble.lion")) == ["Lion: I vote up!"]
  expect tab.texts(css("dd")) == ["14", "12", "1", "3", "2"]
}

test "an adult whose heads are all friends is told what it needs to fly" {
  tab = open_family([history_of(:committee)])
  expect tab.texts(css(".epilogue p"))[0].ends_with("It needs 15 trust in every pair.")
  expect tab.texts(css(".bubble.lion")) == ["Lion: I declare us grown."]
  expect tab.texts(css("dd")) == ["16", "9", "5", "5", "1"]
}

test "an adult with no friends among its heads is feared across the land" {
  tab = open_family([history_of(:quarrel)])
  expect tab.texts(css(".epilogue p"))[0].starts_with("It's feared across the land")
  expect tab.texts(css(".bubble.lion")) == ["Lion: Forward!"]
  expect tab.texts(css("dd")) == ["5", "4", "0", "13", "3"]
}

test "the story of a pair and a lodger names each" {
  tab = open_save(Week.left_out.save())
  expect tab.has_text(
    css(".epilogue"),
    "Lion and Snake are inseparable. So, unfortunately, is Goat,",
  )
}
