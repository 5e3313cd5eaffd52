test "every head's food fills the same stomach, and the oldest is burned first" {
  var stomach = Stomach()
  stomach.undergo(:fish)
  stomach.undergo(:thistle)
  expect stomach.contents == [:egg, :fish, :fish, :thistle]
  stomach.undergo(:drum)
  expect stomach.contents == [:fish, :thistle]
}

test "a meal that just fits is fine, and one more portion is a bellyache" {
  stomach = Stomach { contents: [:egg, :egg, :egg, :egg] }
  expect stomach.upset_by(:fish) is none
  expect stomach.upset_by(:steak) == Upset.bellyache
}

test "burning the last portion is fine, and needing one more is hunger" {
  expect Stomach().upset_by(:yarn) is none
  expect Stomach().upset_by(:box) == Upset.hunger
}
