// What a keeper does on the page.
import test_tabs { BrowserTab, css, wait }
import ../rules/things { Thing }
import ./reading { names }

pub fn set_out(tab: BrowserTab, things: [Thing]) {
  for thing in things { tab.click(thing.title) }
}

// For a basket that can't be known beforehand.
pub fn call_vote_on_first_two(tab: BrowserTab) {
  for title in tab.texts(css(".temptation b"))[..2] { tab.click(title) }
  tab.click("Call the vote")
}

pub fn hold_vote(tab: BrowserTab, things: [Thing]) {
  set_out(tab, things)
  tab.click("Call the vote")
  if tab.is_visible("Skip") { tab.click("Skip") }
}

// Calls the vote, sits through the talks, and returns all that was said.
pub fn hear_talks(tab: BrowserTab) -> List<Text> {
  tab.click("Call the vote")
  var heard = List<Text>()
  while tab.is_visible("Skip") {
    heard = tab.texts(css(".talks p"))
    wait(2s)
  }

  heard
}

pub fn say_yes(tab: BrowserTab) { tab.click(css("[role=alertdialog] button", text: "Release")) }

// The album has to be open.
pub fn release(tab: BrowserTab, name: Str) {
  tab.click("Release {name}")
  say_yes(tab)
}

// Returns its names, with the oldest first.
pub fn look_in_album(tab: BrowserTab) -> List<Text> {
  tab.click("Album")
  newest_first = names(tab)
  tab.press("escape")
  newest_first.reversed()
}

pub fn scroll_to_bottom_of_nest(tab: BrowserTab) {
  tab.scroll_by(css("form"), 0.0, 100_000.0)
  wait(1s)
  expect tab.bounding_box(css("h1")).y < 0.0
}

// Taps the button, or for the name's field, presses Enter in it.
pub fn hatch_by(tab: BrowserTab, control: Str) {
  if control == "Name your chimera" { tab.press_in(control, "enter") } else { tab.tap(control) }
  wait(1s)
}
