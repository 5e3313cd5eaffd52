// Reads what the page shows.
import test_tabs { BoundingBox, BrowserTab, css }
import ../rules/heads { Head }
import ../rules/things { Thing }

fn only(tab: BrowserTab, selector: Str) -> Text {
  [text] = tab.texts(css(selector)) else panic("there isn't just one {selector}")
  text
}

pub fn occasion(tab: BrowserTab) -> Text { only(tab, "[aria-current=step]") }
pub fn hint(tab: BrowserTab) -> Text { only(tab, "#hint") }
pub fn headline(tab: BrowserTab) -> Text { only(tab, "#result h2") }
pub fn notes(tab: BrowserTab) -> List<Text> { tab.texts(css(".notes li")) }

// The adult's name and title, on the last screen.
pub fn ending(tab: BrowserTab) -> Text { only(tab, ".epilogue h2") }

// The Trust panel's figures: Lion and Goat, Lion and Snake, and then Goat and Snake.
pub fn trust(tab: BrowserTab) -> Text { tab.texts(css(".pair b")).join(" ") }

// What an heir starts with, in the same order, as the nest or its diary shows it.
pub fn inherited_trust(tab: BrowserTab) -> Text { tab.texts(css(".starting-trust b")).join(" ") }

pub fn backers(tab: BrowserTab, thing: Thing) -> List<Head> {
  Head.all.filter(head => tab.count(css("#offer-{thing.name} [data-head={head.name}]")) == 1)
}

pub fn face(tab: BrowserTab, head: Head) -> Text? {
  tab.attribute(css(".head.{head.name}"), "data-expression")
}

// These three read an open album, which has the newest first.
pub fn titles(tab: BrowserTab) -> List<Text> { tab.texts(css(".keepsake h3")) }

pub fn names(tab: BrowserTab) -> List<Text> {
  titles(tab).map(title => "{title.cut_text(" the ").0}")
}

pub fn has_kinds(tab: BrowserTab, count: Int) -> Bool {
  only(tab, ".kinds") == "{count} of 5 kinds of adult met."
}

pub fn is_asking(tab: BrowserTab) -> Bool { tab.count(css("[role=alertdialog]")) == 1 }

// The notice of a damaged save, or "" if there's none.
pub fn notice(tab: BrowserTab) -> Text { tab.texts(css(".notice")).join("\n") }

pub fn says_unsaved(tab: BrowserTab) -> Bool { tab.has_text(css("body"), "couldn't be saved") }

pub fn is_in_window(box: BoundingBox, width: Int, height: Int) -> Bool {
  box.x >= 0.0
    and box.y >= 0.0
    and box.x + box.width <= F64(width)
    and box.y + box.height <= F64(height)
}
