import ./life { History }

fn after(names: [Str]) -> Text {
  first_unused(names.map(name => History { name, seed: 1 }.replay()))
}

test "the first gap is filled, in whatever order the names come" {
  expect after([]) == "Gerald" and after(["Gerald 2"]) == "Gerald"
  expect after(["Gerald", "Gerald"]) == "Gerald 2"
  expect after(["Gerald 4", "Gerald 2", "Mabel", "Gerald"]) == "Gerald 3"
}

test "only the very name counts as taken" {
  expect after(["gerald", "Gerald 1", "Geraldine"]) == "Gerald"
}
