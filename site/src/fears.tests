// Deals in which a head faces a fear.
import test_tabs { css, wait }
import ./keeper { backers, face, hear_talks, open_kit, set_out }

with test_tabs

test "a head that offered one favor agrees to two, and only then does the vote move" {
  tab = open_kit([[:fish, :pepper], [:butterfly, :yarn], [:pepper, :thistle]])
  set_out(tab, [:roof, :urn])
  tab.click("Call the vote")
  expect tab.texts(css(".bubble")) == ["Goat: Lion, mate. A favor for the roof?"]
  wait(2s)
  expect tab.texts(css(".bubble.lion")) == ["Lion: T-two favors. And hold my paw."]
  expect backers(tab, :roof) == [:goat] and backers(tab, :urn) == [:lion, :snake]
  wait(2s)
  expect tab.texts(css(".bubble"))
    == ["Goat: Steep. But fine, two favors.", "Lion: T-two favors. And hold my paw."]
  expect backers(tab, :roof) == [:lion, :goat] and backers(tab, :urn) == [:snake]
  expect face(tab, :lion) == "scared" and tab.count(css(".talks p")) == 3
  wait(2s)
  expect tab.texts(css(".notes li"))
    == ["Lion gets over a fear for Goat, and earns two favors. +4 trust"]
  expect tab.count(css(".debt.goat [data-thing]")) == 3
  expect tab.texts(css(".pair b")) == ["15", "3", "3"]
}
