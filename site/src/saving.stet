// Keeps this tab's family in step with the browser's save, and so with the other tabs. All that it
// does to the screen is to clear the vote when it catches up, and to report a refusal.
import storage
import widgets/toasts
import ./game
import ./rules/damage { Damage }
import ./rules/edits
import ./rules/family { Family, Save, no_game }
import ./rules/things { Thing }

const save_key = "chimera"

// What a keeper can do that changes the save. A release's `place` is in the album.
pub type Step =
  | hatch(name: Text, seed: Int, is_heir: Bool)
  | vote(offers: List<Thing>)
  | release(place: Int)

pub type Outcome =
  | saved
  | refused  // The browser wouldn't store it. It holds in this tab, and is saved with the next.
  | dropped  // It wasn't taken at all.

// A slot whose save was refused stops following the other tabs. So `reader` is never written to,
// and has what the browser really holds, while `writer` is only written to.
live reader = storage.slot(save_key, no_game, on.outside_change: catch_up())
live writer = storage.slot(save_key, no_game, shows_notice: false)

// The save as this tab last read or wrote it.
var last_seen: Save = @reader.value

// The game in this tab, which is that save and any steps that the browser has since refused.
pub var family = Family(@last_seen)

// This is about what the browser holds, so it outlasts a step that's refused.
pub live damage: Damage? = if @reader.is_unreadable {
  :unreadable
} else {
  damage.of(@family.updated(@reader.value))
}

pub fn take_step(step: Step) -> Outcome {
  // The keeper chose the step in a game that's no longer the newest.
  if look_for_missed_saves() { return :dropped }

  // A release never writes over a damaged save, even if this tab has only just heard of it.
  if step is :release(_) and @damage is not none { return :dropped }

  next = match step {
    :hatch(name, seed, is_heir) => edits.with_egg(@family, name, seed, is_heir)
    :vote(offers) => edits.with_vote(@family, offers)
    :release(place) => edits.with_release(@family, place)
  }

  @family = @family.updated(next)
  @writer.set(next)
  if @writer.has_failed { return :refused }
  @last_seen = next
  :saved
}

// A tab that was frozen has missed what the others saved. Returns true if it has just caught up.
fn look_for_missed_saves() -> Bool {
  before = @last_seen
  @reader.read_again()
  @last_seen != before
}

fn catch_up() {
  // `reader` hears this tab's own saves too.
  if @reader.value == @last_seen { return }
  @last_seen = @reader.value
  @family = @family.updated(@last_seen)
  game.move_on()
}

// Each refused step gets a new notice, where a slot's own would tell only of the first in a row.
task report_unsaved_step {
  run while @family.histories != @last_seen.histories()
  restart on @family.histories

  // Unlike a plain toast, one with a button goes when this task is stopped.
  _ = await toasts.show_with_button(
    "Your changes couldn't be saved on this device.",
    "Dismiss",
    kind: :error,
    duration: 0s,
  )
}
