const picky = Mind { loves: [:fish], likes: [:egg, :cream], fears: [:mouse] }

test "a head wishes for what it feels best about, and the first of two equals" {
  expect picky.wish([:boot, :egg, :fish]) == Thing.fish
  expect picky.wish([:boot, :cream, :egg]) == Thing.cream
  expect picky.wish([:mouse, :boot]) == Thing.boot
}

test "a head has no wish if it's asleep, or fears all that's on offer" {
  expect Mind { ..picky, is_awake: false }.wish([:fish]) is none
  expect picky.wish([:mouse]) is none
}

test "a head comes to like a thing once it has got over its fear" {
  var mind = picky
  mind.get_over(:mouse)
  expect mind.feeling(:mouse) == :likes
}
