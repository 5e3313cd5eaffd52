// What's on the screen, and the steps that a keeper can take. saving.stet keeps the save.
import widgets/dialog
import ./rules/life { Episode, Life }
import ./rules/names
import ./rules/pet { most_offers }
import ./rules/things { Thing }
import ./saving
import ./story/epilogue
import ./story/haggling { Line }
import ./story/phase { Phase }

const time_per_line = 2s

// With no chimera to show, the page is at the nest, and `life` is only a stand-in.
pub live has_chimera = saving.family.on_show() is not none
live life = saving.family.on_show() else saving.family.latest()
pub live name = @life.name
pub live has_young_chimera = @has_chimera and not @life.pet.is_grown()

// What's been set out for the next vote, in order.
var offers: List<Thing> = []

// The vote that has just been held. It's saved already, and stays on show until the keeper moves
// on.
var episode: Episode? = none

// The vote on show is the last one in the save.
tested claim if @episode is some(shown) {
  @life.episodes.last() == shown and @life.pet == shown.after
}

// What has been said of that vote's talks. It's empty again once they're over.
var spoken: List<Line> = []

pub live phase: Phase = match @episode {
  some(episode) if not @spoken.is_empty() => :talks(episode, @spoken)
  some(episode) => :result(episode)
  none if @life.pet.is_grown() => :adult(@life)
  none => :choosing(@life.pet, @offers)
}

// A panel that reads these can't give a result away. That's why `life` is private.
pub live told = @phase.told(@life)
pub live album = @phase.album(saving.family)

// What an heir would inherit, once there's an adult to leave it.
pub live next_legacy = saving.family.next_legacy()

pub live suggested_name = names.first_unused(saving.family.adults())

// A young pet isn't lost by a visit to the nest, until another egg is hatched there.
var is_visiting_nest = false
pub live is_at_nest = @is_visiting_nest or not @has_chimera

pub fn visit_nest() {
  move_on()
  @is_visiting_nest = true
}

pub fn leave_nest() { @is_visiting_nest = false }

pub fn hatch(chosen_name: Str, is_heir: Bool) {
  leave_nest()
  given = if chosen_name.is_blank() { @suggested_name } else { chosen_name.trim() }
  _ = saving.take_step(:hatch(given, Random.below(1_000_000_000), is_heir))

  // A tab that had fallen behind may have caught up with no chimera.
  if @is_at_nest { return }

  // The game would open as far down as the nest was scrolled. Taking the focus can scroll too, so
  // that comes first.
  Window.focus("tray")
  Window.scroll("html", 0, 0)
}

var album_when_asked: List<Life> = []

// `place` is in the album, where the oldest comes first.
pub action ask_to_release(place: Int) {
  skip if running

  @album_when_asked = @album
  is_sure = await dialog.confirm(
    "Release {epilogue.full_name(@album[place])}?",
    detail: "It will leave the album, and take its diary with it. This can't be undone.",
    accept: "Release",
    is_destructive: true,
  )

  if is_sure { release(place) }
}

// The question is about a place, and a release in another tab can move a different adult into it.
task withdraw_question {
  run while ask_to_release.running
    and (saving.damage is not none or not @album.starts_with(@album_when_asked))

  ask_to_release.stop()
}

pub fn release(place: Int) {
  is_on_show = @life.is_in_album() and place == saving.family.adults().size - 1
  if saving.take_step(:release(place)) == :dropped { return }
  if is_on_show { move_on() }
}

pub fn toggle_offer(thing: Thing) {
  if @offers.has(thing) {
    @offers.retain(offer => offer != thing)
  } else if @offers.size < most_offers {
    @offers.push(thing)
  }
}

pub fn call_vote() {
  if @episode is not none or not @life.pet.can_be_offered(@offers) { return }
  held = Episode(@life.pet, @offers)
  if saving.take_step(:vote(@offers)) == :dropped { return }
  @episode = held
  play_talks(haggling.lines(held))
}

action play_talks(lines: List<Line>) {
  restart if running

  for line in lines {
    @spoken.push(line)
    await sleep(time_per_line)
  }

  @spoken = []
}

pub fn skip_talks() {
  play_talks.stop()
  @spoken = []
}

pub fn move_on() {
  skip_talks()
  @episode = none
  @offers = []
}
