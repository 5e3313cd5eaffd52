// What a keeper does on the page.
import test_tabs { BrowserTab, css, wait }
import ../rules/heads { Head }
import ../rules/things { Thing }

pub fn set_out(tab: BrowserTab, things: [Thing]) {
  for thing in things { tab.click(thing.title) }
}

pub fn hold_vote(tab: BrowserTab, things: [Thing]) {
  set_out(tab, things)
  tab.click("Call the vote")
  if tab.is_visible("Skip") { tab.click("Skip") }
}

// Calls the vote, sits through the talks, and returns all that was said.
pub fn hear_talks(tab: BrowserTab) -> List<Text> {
  tab.click("Call the vote")
  var heard = List<Text>()
  while tab.is_visible("Skip") {
    heard = tab.texts(css(".talks p"))
    wait(2s)
  }

  heard
}

pub fn backers(tab: BrowserTab, thing: Thing) -> List<Head> {
  Head.all.filter(head => tab.count(css("#offer-{thing.name} [data-head={head.name}]")) == 1)
}

pub fn face(tab: BrowserTab, head: Head) -> Text? {
  tab.attribute(css(".head.{head.name}"), "data-expression")
}

pub fn say_yes(tab: BrowserTab) { tab.click(css("[role=alertdialog] button", text: "Release")) }

// The album has to be open.
pub fn release(tab: BrowserTab, name: Str) {
  tab.click("Release {name}")
  say_yes(tab)
}

// Looks in the album, and returns its names with the oldest first.
pub fn album(tab: BrowserTab) -> List<Text> {
  tab.click("Album")
  titles = tab.texts(css(".keepsake h3"))
  tab.press("escape")
  titles.reversed().map(title => "{title.cut_text(" the ").0}")
}

pub fn says_unsaved(tab: BrowserTab) -> Bool { tab.has_text(css("body"), "couldn't be saved") }
