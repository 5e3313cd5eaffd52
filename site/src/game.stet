// The page's state, and the steps that a keeper can take.
import storage
import ./rules/life { History }

pub const usual_name = "Gerald"

live saved = storage.slot("chimera", History { name: usual_name, seed: 0 })

pub live has_hatched = @saved.found is not none
pub live name = @saved.value.name
pub live life = @saved.value.replay()

pub fn hatch(chosen_name: Str) {
  given = if chosen_name.is_blank() { usual_name } else { chosen_name.trim() }
  @saved.set(History { name: given, seed: Random.below(1_000_000_000) })
}
