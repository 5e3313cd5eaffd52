// A tab against a plain model of saving, while the browser fills up and another tab plays too.
import json
import random
import test_tabs { BrowserTab, css }
import ../helpers/browser { open_family, store, stored_save }
import ../helpers/families { heir }
import ../helpers/keeper { call_vote_on_first_two, look_in_album, release }
import ../helpers/reading { says_unsaved }
import ../rules/edits
import ../rules/family { Family }
import ./weeks { history_of }

with test_tabs

// A release takes the oldest adult.
type Step = vote | hatch | release

// Another tab may save a step, which this one hears or misses. Then this one is asked for a step,
// and the keeper may dismiss a notice of it.
data Round { elsewhere: Step?, is_heard: Bool, is_full: Bool, step: Step, dismisses: Bool }

// A round takes most of a second, so the test draws a few sessions by seed, and not the usual 200.
// Six rounds are too few for a chimera to grow up.
fn draw_rounds(seed: Int) -> List<Round> {
  var rng = random.new(seed), rounds = List<Round>()
  for _ in 0..6 {
    rounds.push(Round {
      elsewhere: Step.all.get(rng.below(6)),
      is_heard: rng.below(2) == 0,
      is_full: rng.below(2) == 0,
      step: Step.all[rng.below(3)],
      dismisses: rng.below(2) == 0,
    })
  }

  rounds
}

// Each egg gets a name of its own, so this is enough to tell the games apart.
data Game { album: List<Text>, name: Text, votes: Int }

fn Game.allows(self, step: Step) -> Bool { step != :release or not @album.is_empty() }

fn Game.after(self, step: Step, egg: Str) -> Game {
  match step {
    :vote => Game { ..self, votes: @votes + 1 }
    :hatch => Game { ..self, name: egg, votes: 0 }
    :release => Game { ..self, album: @album[1..].list() }
  }
}

fn stored_game(tab: BrowserTab) -> Game {
  family = Family(stored_save(tab))
  album = family.adults().map(adult => adult.name)
  Game { album, name: family.latest().name, votes: family.latest().episodes.size }
}

fn shown_game(tab: BrowserTab) -> Game {
  tab.click("Diary")
  (name, votes) = (tab.texts(css("dialog h2"))[0].cut('\'').0.text(), tab.count(css(".entry")))
  tab.press("escape")
  Game { album: look_in_album(tab), name, votes }
}

fn save_elsewhere(tab: BrowserTab, step: Step, egg: Str, is_heard: Bool) {
  family = Family(stored_save(tab))
  save = match step {
    :vote => edits.with_vote(family, family.latest().pet.basket()[..2])
    :hatch => edits.with_egg(family, egg, 2, false)
    :release => edits.with_release(family, 0)
  }

  store(tab, json.encode(save), is_heard: is_heard)
}

// This leaves the album open after a release, and the result on show after a vote.
fn ask_for(tab: BrowserTab, step: Step, egg: Str, shown: Game) {
  match step {
    :vote => call_vote_on_first_two(tab)
    :hatch => {
      tab.click("New egg")
      tab.type("Name your chimera", egg)
      tab.press("enter")
    }
    :release => {
      tab.click("Album")
      release(tab, shown.album[0])
    }
  }
}

fn go_on(tab: BrowserTab) {
  if tab.count(css("dialog")) > 0 { tab.press("escape") }
  if tab.is_visible("Skip") { tab.click("Skip") }
  if tab.count(css(".result")) > 0 { tab.press_in(css(".tray .primary"), "enter") }
}

test "a tab saves what it shows or says that it couldn't, unless another has saved a newer game" {
  set_time_limit(120s)
  rounds = draw_rounds(each(0..24))
  tab = open_family([history_of(:harmony), history_of(:quarrel), heir("Kit")])
  tab.resize(1280, 1000)
  tab.set_frame_rate(4)
  var saved = Game { album: ["Mabel", "Rumpus"], name: "Kit", votes: 0 }
  var shown = saved, is_behind = false
  for i, round in rounds {
    if round.elsewhere is some(step) and saved.allows(step) {
      save_elsewhere(tab, step, "B{i}", round.is_heard)
      saved = saved.after(step, "B{i}")
      is_behind = not round.is_heard
      if round.is_heard {
        shown = saved
        expect not says_unsaved(tab)
      }
    }

    if not shown.allows(round.step) { continue }
    tab.set_storage_full(round.is_full)
    ask_for(tab, round.step, "A{i}", shown)
    tab.set_storage_full(false)
    shown = if is_behind { saved } else { shown.after(round.step, "A{i}") }
    is_behind = false
    if not round.is_full { saved = shown }

    expect says_unsaved(tab) == (shown != saved)
    if shown != saved and round.dismisses { tab.click("Dismiss") }
    go_on(tab)
    expect stored_game(tab) == saved
    expect shown_game(tab) == shown
  }
}
