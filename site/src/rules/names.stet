// What an egg is called if the keeper doesn't name it.
import ./life { Life }

const usual_name = "Gerald"

fn numbered(number: Int) -> Text {
  if number == 1 { usual_name } else { "{usual_name} {number}" }
}

spec fn gerald(count: Int) -> Text {
  if count > 1 { "Gerald {count}" } else { "Gerald" }
}

// The first of "Gerald", "Gerald 2", "Gerald 3" and so on that none of these adults has.
pub fn first_unused(adults: [Life]) -> Text {
  claim every adult in adults { adult.name != result }
  claim any count: Int {
    count >= 1 and result == gerald(count) and every earlier in 1..count {
      any adult in adults { adult.name == gerald(earlier) }
    }
  }

  taken = Set.of(adults.map(adult => adult.name))
  var number = 1
  while taken.has(numbered(number)) {
    invariant number >= 1 and every earlier in 1..number {
      any adult in adults { adult.name == gerald(earlier) }
    }

    number += 1
  }

  prove numbered(number) == gerald(number)
  numbered(number)
}
