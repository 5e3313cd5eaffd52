// A save that can't be read, or can be replayed only in part.
import json
import test_tabs { css, open_tab, role }
import ../helpers/browser {
  open_album, open_family, open_kit, open_save, save_key, set_aside_text, store, stored_save,
  stored_text,
}
import ../helpers/families { heir, text_of, three_generations, wild_kit }
import ../helpers/keeper { call_vote_on_first_two, hold_vote, release, say_yes }
import ../helpers/reading { has_kinds, is_asking, notice, occasion, titles, trust }
import ../rules/life { History }
import ./weeks { Week, history_of }

with test_tabs

const unreadable = `{"name":"Kit","seed":1,"offers":[["pizza"]]}`

const cut_short =
  `{"name":"Kit","seed":1,"offers":[["fish","cabbage"],["steak","boot"],["thistle","pepper"]]}`

const mended = `{"name":"Kit","seed":1,"offers":[["fish","cabbage"],["drum","pond"]]}`

const cant_be_read = "Your saved game can't be read. Hatching a new egg will set it aside."

const one_of_three =
  "Your saved game is damaged: 1 of 3 votes could be replayed. Calling a vote will drop the rest."

test "the nest says that a save can't be read, until a hatching sets it aside" {
  tab = open_save(unreadable)
  expect notice(tab) == cant_be_read and tab.is_visible("Hatch the egg")
  tab.reload()
  expect notice(tab) == cant_be_read
  expect stored_text(tab) == unreadable and tab.stored_keys(:local) == [save_key]

  tab.click("Hatch the egg")
  expect notice(tab) == "" and set_aside_text(tab) == unreadable
  tab.reload()
  expect notice(tab) == ""
}

test "text that isn't a save at all can't be read either" {
  for text in ["", "null", "[]", `{"name":"Kit"}`, `{"name":"Kit","seed":1,"offers":[["fi`] {
    tab = open_save(text)
    expect notice(tab) == cant_be_read and stored_text(tab) == text
    tab.close()
  }
}

test "the page says how much of a save was replayed, until a vote drops the rest" {
  tab = open_save(cut_short)
  expect notice(tab) == one_of_three and occasion(tab) == "Playtime"
  tab.click("New egg")
  expect notice(tab) == one_of_three
  tab.click("Keep Kit")
  tab.reload()
  expect notice(tab) == one_of_three
  expect stored_text(tab) == cut_short and tab.stored_keys(:local) == [save_key]

  hold_vote(tab, [:drum, :pond])
  expect notice(tab) == "" and stored_text(tab) == mended
}

test "a save whose only vote is bad has a notice too" {
  expect notice(open_save(`{"name":"Kit","seed":1,"offers":[[]]}`))
    == "Your saved game is damaged: 0 of 1 vote could be replayed. Calling a vote will drop the rest."
}

test "the notice over a grown chimera doesn't speak of calling a vote" {
  var history = history_of(:harmony)
  history.offers.push([:fish, :cabbage])
  tab = open_save(json.encode(history))
  expect notice(tab) == "Your saved game is damaged: 28 of 29 votes could be replayed."
  tab.click("Raise another")
  tab.click("Hatch a wild egg")
  expect notice(tab) == ""
}

test "a sound save, or none, has no notice" {
  tab = open_save(none)
  expect notice(tab) == "" and tab.stored_keys(:local).is_empty()
  for save in [`{"name":"Kit","seed":1}`, mended, Week.harmony.save()] {
    store(tab, save)
    tab.reload()
    expect notice(tab) == ""
  }
}

test "a notice stays while the browser won't save the hatching" {
  tab = open_save(unreadable)
  tab.set_storage_full(true)
  tab.click("Hatch the egg")
  expect notice(tab) == "{cant_be_read} So will calling a vote."
  expect stored_text(tab) == unreadable

  tab.set_storage_full(false)
  call_vote_on_first_two(tab)
  expect notice(tab) == "" and set_aside_text(tab) == unreadable
}

test "a notice stays, with its figures, while the browser won't save the votes" {
  tab = open_save(cut_short)
  tab.set_storage_full(true)
  hold_vote(tab, [:drum, :pond])
  expect notice(tab) == one_of_three
  tab.click("On to supper")
  hold_vote(tab, [:thistle, :pepper])
  expect notice(tab) == one_of_three and stored_text(tab) == cut_short

  tab.click("On to bedtime")
  tab.set_storage_full(false)
  hold_vote(tab, [:cave, :urn])
  expect notice(tab) == ""
}

test "a notice follows what other tabs save" {
  first = open_save(cut_short)
  hold_vote(open_tab("/"), [:drum, :pond])
  expect notice(first) == ""
  store(first, cut_short)
  expect notice(first) == one_of_three
  store(first, none)
  expect notice(first) == ""
}

test "a save that goes bad under an open game is set aside by the next vote" {
  tab = open_save(`{"name":"Kit","seed":1,"offers":[["fish","cabbage"]]}`)
  store(tab, unreadable)
  expect notice(tab) == "{cant_be_read} So will calling a vote."
  hold_vote(tab, [:drum, :pond])
  expect notice(tab) == "" and stored_text(tab) == mended
  expect set_aside_text(tab) == unreadable
}

test "the nest's notice goes when a sound save takes the place of the unreadable one" {
  for is_heard in [true, false] {
    tab = open_save(unreadable)
    store(tab, mended, is_heard: is_heard)
    if not is_heard { tab.click("Hatch the egg") }
    expect notice(tab) == "" and stored_text(tab) == mended
    tab.close()
  }
}

test "a notice goes when another tab saves the very vote that this one couldn't" {
  tab = open_save(cut_short)
  tab.set_storage_full(true)
  hold_vote(tab, [:drum, :pond])
  expect notice(tab) == one_of_three
  tab.set_storage_full(false)
  store(tab, mended)
  expect notice(tab) == ""
}

test "a tab that has fallen behind shows the notice of the save that it catches up with" {
  tab = open_save(mended)
  store(tab, cut_short, is_heard: false)
  hold_vote(tab, [:thistle, :pepper])
  expect notice(tab) == one_of_three and stored_text(tab) == cut_short

  store(tab, mended, is_heard: false)
  hold_vote(tab, [:yarn, :drum])
  expect notice(tab) == "" and stored_text(tab) == mended
}

fn with_kits_third_vote_forged() -> Text {
  var histories = three_generations()
  histories[1].offers[2] = [:yarn, :drum]
  text_of(histories)
}

test "a bad vote in an earlier week opens the game there, until a vote drops the later ones" {
  tab = open_save(with_kits_third_vote_forged())
  expect notice(tab)
    == "Your saved game is damaged: 30 of 61 votes could be replayed. The next vote or hatching will drop the rest, and 1 later chimera."
  expect tab.texts(css(".today p")) == ["Day 1 of 7 Kit the hatchling"]
  expect occasion(tab) == "Supper"
  tab.reload()
  expect stored_text(tab) == with_kits_third_vote_forged()
  expect tab.stored_keys(:local) == [save_key]

  votes = three_generations()[1].offers[..3].list()
  hold_vote(tab, votes[2])
  expect notice(tab) == ""
  expect stored_text(tab) == text_of([history_of(:go_between), heir("Kit", offers: votes)])
}

test "a hatching keeps an adult that has a vote too many, and drops the later ones" {
  var histories = three_generations()
  histories[0].offers.push([:fish, :cabbage])
  tab = open_family(histories)
  expect notice(tab)
    == "Your saved game is damaged: 28 of 62 votes could be replayed. The next hatching will drop the rest, and 2 later chimeras."
  tab.click("Raise another")
  tab.click("Hatch a wild egg")
  expect notice(tab) == ""
  expect stored_save(tab).earlier == [history_of(:go_between)]
}

test "an earlier chimera that isn't grown has a notice, though every vote was replayed" {
  tab = open_family([heir("Kit", offers: [[:fish, :cabbage]]), heir("Pip")])
  expect notice(tab)
    == "Your saved game is damaged: 1 of 1 vote could be replayed. The next vote or hatching will drop 1 later chimera."
}

test "a save that can't be read leads back to the nest" {
  tab = open_save(`{"name":"Kit","seed":1,"offers":[["pizza"]]}`)
  expect tab.is_visible("Hatch the egg")

  tab.click("Hatch the egg")
  expect tab.is_visible(role(:img, "Gerald in the meadow"))
  expect set_aside_text(tab) == `{"name":"Kit","seed":1,"offers":[["pizza"]]}`
}

test "a game goes on from the last good vote of a save that was tampered with" {
  tab = open_kit([[:yarn, :drum]])
  hold_vote(tab, [:fish, :cabbage])
  tab.click("On to playtime")
  expect tab.is_visible("Butterfly")
}

test "the album has only the adults before a bad vote" {
  var histories = three_generations()
  histories[1].offers[2] = [:yarn, :drum]
  tab = open_family(histories)
  tab.click("Album")
  expect titles(tab) == ["Gerald the Awkward Sandwich"]
}

fn mabel_and_damaged_kit() -> List<History> {
  kit = wild_kit(offers: [[:fish, :pepper], [:steak, :cream]])
  [history_of(:harmony), kit]
}

const why_not = "No adult can be released while your saved game is damaged."

test "nobody can be released while there's a notice of a damaged save" {
  tab = open_album(mabel_and_damaged_kit())
  expect tab.has_text(css(".notice"), "29 of 30 votes")
  expect tab.is_disabled("Release Mabel") and tab.is_visible(why_not)
  tab.press("escape")
  hold_vote(tab, [:butterfly, :yarn])
  tab.click("Album")
  expect tab.count(css(".notice")) == 0 and not tab.is_visible(why_not)
  release(tab, "Mabel")
  expect has_kinds(tab, 0) and trust(tab) == "9 3 3"
}

test "a save that goes bad while the question is open isn't written over" {
  set_time_limit(120s)
  for bad in ["pizza", text_of(mabel_and_damaged_kit())] {
    for is_heard in [true, false] {
      tab = open_album([history_of(:harmony)])
      tab.click("Release Mabel")
      store(tab, bad, is_heard: is_heard)
      if not is_heard { say_yes(tab) }
      expect not is_asking(tab) and tab.is_disabled("Release Mabel") and tab.is_visible(why_not)
      expect stored_text(tab) == bad and tab.stored_keys(:local) == [save_key]
      tab.close()
    }
  }
}
