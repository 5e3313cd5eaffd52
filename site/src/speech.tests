import test_tabs { css }
import ./keeper { face, hold_vote, open_kit, set_out }

with test_tabs

test "each head speaks up for its wish, or against its fear" {
  tab = open_kit([[:thistle, :pepper]])
  set_out(tab, [:yarn, :drum])
  expect tab.texts(css(".bubble")) == [
    "Goat: A drum! You hit it with your head!",
    "Lion: Yarn. Must… remain… dignified… YARN!",
    "Snake: Not the drum! I hear with my bonesss!",
  ]
  expect face(tab, :goat) == "eager" and face(tab, :snake) == "scared"
}

test "the bubbles tell who won, who is sulking and who is owed" {
  tab = open_kit()
  hold_vote(tab, [:fish, :cabbage])
  expect tab.texts(css(".bubble")) == [
    "Goat: I want my own legs.",
    "Lion: A feast! I shall take the credit.",
    "Snake: It's only businesss.",
  ]

  tab.click("On to playtime")
  expect tab.texts(css(".bubble.goat")) == ["Goat: I'm fine. I SAID I'm fine."]
  expect tab.texts(css(".bubble.snake")) == ["Snake: About the fish, Lion. No rush. Yet."]
}
