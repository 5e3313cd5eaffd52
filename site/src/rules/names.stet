// What an egg is called if the keeper doesn't name it.
import ./life { Life }

const usual_name = "Gerald"

fn numbered(number: Int) -> Text {
  if number == 1 { usual_name } else { "{usual_name} {number}" }
}

// The first of "Gerald", "Gerald 2", "Gerald 3" and so on that none of these adults has.
pub fn first_unused(adults: [Life]) -> Text {
  taken = Set.of(adults.map(adult => adult.name))
  var number = 1
  while taken.has(numbered(number)) { number += 1 }
  numbered(number)
}
