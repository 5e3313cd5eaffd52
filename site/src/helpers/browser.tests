// Opens the page on a save, and reads and writes the one in its browser.
import json
import test_tabs { BrowserTab, open_blank_tab }
import ../rules/family { Save }
import ../rules/life { History }
import ../rules/things { Thing }
import ./families { text_of, wild_kit }

// This is spelled out apart from the page's own, so that a change to that one is noticed.
pub const save_key = "chimera"

pub fn open_save(text: Str?) -> BrowserTab {
  tab = open_blank_tab()
  store(tab, text)
  tab.visit("/")
  tab
}

// The oldest comes first.
pub fn open_family(histories: [History]) -> BrowserTab { open_save(text_of(histories)) }

pub fn open_kit(offers: List<List<Thing>> = []) -> BrowserTab {
  open_family([wild_kit(offers: offers)])
}

// The page takes this for another tab's save. One that's frozen wouldn't hear of it.
pub fn store(tab: BrowserTab, text: Str?, is_heard: Bool = true) {
  tab.store(:local, save_key, text, is_heard: is_heard)
}

pub fn stored_text(tab: BrowserTab) -> Text? { tab.stored(:local, save_key) }
pub fn stored_save(tab: BrowserTab) -> Save { json.decode<Save>(stored_text(tab) else "") }

// Where a save that can't be read is moved to.
pub fn set_aside_text(tab: BrowserTab) -> Text? { tab.stored(:local, "{save_key}.unread") }

// The album draws only the rows that are near the window.
pub fn open_album(histories: [History]) -> BrowserTab {
  tab = open_family(histories)
  tab.resize(1280, 1400)
  tab.click("Album")
  tab
}

pub fn open_nest(histories: [History]) -> BrowserTab {
  tab = open_family(histories)
  tab.click("New egg")
  tab
}
