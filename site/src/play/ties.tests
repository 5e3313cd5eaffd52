// Who wins a tie, and what the panel of that name shows of a head that has no vote.
import test_tabs { BrowserTab, css }
import ../helpers/browser { open_family, open_kit, store }
import ../helpers/families {
  after_votes, rumpus_and_scared_pip, save_of, text_of, three_generations,
}
import ../helpers/keeper { hear_talks, hold_vote, set_out }
import ../helpers/reading { backers, face, headline, hint, notes, trust }
import ../helpers/robot
import ../rules/family { Family }
import ../rules/heads { Head }
import ../rules/life { Episode, History }
import ../rules/pet { Pet }
import ../rules/things { Thing }
import ../saves/weeks { Week, history_of }

with test_tabs

test "a tie goes to the eldest at first, and then to the head that has waited longest" {
  tab = open_kit()
  hold_vote(tab, [:pepper, :cabbage, :fish])
  expect tab.is_visible(
    "A tie! Lion has waited as long as any and hatched first, so it's the fish."
  )
  tab.click("On to playtime")
  hold_vote(tab, [:yarn, :drum, :pond])
  expect tab.is_visible(
    "A tie! Goat has waited as long as any and hatched first, so it's the drum."
  )
  expect notes(tab) == [
    "Goat enjoys it, and stops sulking.",
    "Snake is dragged into a fear, and sulks at Goat. −2 trust",
  ]
  tab.click("On to supper")
  hold_vote(tab, [:fish, :thistle, :pepper])
  expect tab.is_visible("A tie! Snake has waited longest, so it's the hot pepper.")
}

test "a sleeping head isn't shown as the one that wins a tie, however long it has waited" {
  tab = open_kit([
    [:thistle, :pepper, :fish],
    [:drum, :butterfly],
    [:mouse, :fish, :pepper],
    [:haystack, :roof, :urn],
    [:thistle, :mouse, :steak],
    [:yarn, :pond, :flute],
    [:steak, :boot, :egg],
    [:cave, :roof, :box],
  ])
  set_out(tab, [:pepper, :boot, :steak])
  expect face(tab, :lion) == "asleep" and backers(tab, :boot) == [:goat]
  expect hint(tab).contains("So far the old boot would win the tie.")
  expect tab.texts(css(".queue li")) == ["Goat waited 0", "Snake waited 0", "Lion waited 1 sleeps"]
}

test "whatever is set out, a tie goes to the head that's shown first, in each saved week" {
  set_time_limit(120s)
  history = history_of(each(Week.all))
  tab = open_kit()
  var ties = 0
  for turn, past in history.replay().episodes {
    store(tab, text_of([after_votes(history, turn)]))
    shown_first = tab.texts(css(".queue b"))[0]
    for offers in past.before.arrangements() {
      vote = Episode(past.before, offers).vote
      backers = Head.all.filter(head => vote.ballots.of(head) == vote.winner)
      if backers is [winner] and Head.all.count(head => vote.ballots.of(head) is not none) > 1 {
        expect shown_first == winner.title
        ties += 1
      }
    }
  }

  expect ties > 0
}

// A star is for the head that's marked.
fn queue(tab: BrowserTab) -> Text {
  marked = tab.texts(css(".queue .marked"))
  tab.texts(css(".queue li"))
    .map(item => if marked.has(item) { "*{item}" } else { item })
    .join(", ")
}

test "a head that fears both things is shown behind the others, until there's a third" {
  tab = open_family(rumpus_and_scared_pip())
  set_out(tab, [:flute])
  expect queue(tab) == "*Lion waited 1, Goat waited 1, Snake waited 0"
  set_out(tab, [:pond])
  expect queue(tab) == "*Goat waited 1, Snake waited 0, Lion waited 1 too scared"
  set_out(tab, [:butterfly])
  expect queue(tab) == "*Lion waited 1, Goat waited 1, Snake waited 0"
}

test "the result says that a head was too scared to vote, and the diary says so once" {
  tab = open_family(rumpus_and_scared_pip())
  hold_vote(tab, [:flute, :pond])
  expect headline(tab) == "A tie! Goat has waited longest, so it's the pond."
  expect tab.texts(css("#result p")) == ["Lion was too scared to vote."]
  expect trust(tab) == "7 12 7"
  expect queue(tab) == "*Lion waited 2, Snake waited 1, Goat waited 0"
  tab.click("Diary")
  expect tab.texts(css(".entry"))[0].split_text("Lion was too scared to vote.").list().size == 2
}

fn is_too_scared(pet: Pet, head: Head, offers: [Thing]) -> Bool {
  mind = pet.mind(head)
  offers.size >= 2 and mind.is_awake and offers.all(offer => mind.fears.has(offer))
}

// What `queue` should read, worked out from the README.
fn expected_queue(pet: Pet, offers: [Thing]) -> Text {
  var voters = List<Text>(), others = List<Text>()
  for head in Head.all.sorted_by(head => -pet.council.waits.of(head)) {
    item = "{head.title} waited {pet.council.waits.of(head)}"
    if not pet.mind(head).is_awake and not pet.is_grown() {
      others.push("{item} sleeps")
    } else if is_too_scared(pet, head, offers) {
      others.push("{item} too scared")
    } else {
      voters.push(if voters.is_empty() { "*{item}" } else { item })
    }
  }

  (voters + others).join(", ")
}

test "in a fearful heir's week, the panel and the result tell of each head that's too scared" {
  set_time_limit(120s)
  var line = [10, 11, 12, 13, 14, 15].map(seed => History {
    ..robot.set_out_first_two("Kit", seed),
    is_heir: true,
  })

  week = Family(save_of(line)).latest().episodes
  tab = open_kit()
  var faced = 0, stayed_out = 0, beside_a_sleeper = 0
  for turn, past in week {
    pet = past.before
    line[5].offers = week[..turn].map(episode => episode.offers)
    for offers in pet.arrangements() {
      scared = Head.all.filter(head => is_too_scared(pet, head, offers))
      if scared.is_empty() or Int(offers[0]) > Int(offers[1]) { continue }
      store(tab, text_of(line))
      set_out(tab, offers)
      expect queue(tab) == expected_queue(pet, offers)
      tab.click("Call the vote")
      if tab.is_visible("Skip") {
        expect queue(tab) == expected_queue(pet, offers)
        tab.click("Skip")
      }

      episode = Episode(pet, offers)
      absent = scared.filter(head => episode.vote.ballots.of(head) is none)
      expect queue(tab) == expected_queue(episode.after, [])
      expect tab.texts(css("#result p"))
        == absent.map(head => "{head.title} was too scared to vote.")
      tab.press_in(css(".tray .primary"), "enter")
      faced += scared.size - absent.size
      stayed_out += absent.size
      beside_a_sleeper += Head.all.count(head => not pet.mind(head).is_awake)
    }
  }

  expect faced > 0 and stayed_out > 0 and beside_a_sleeper > 0
}

test "an adult that went to bed cross isn't shown as sleeping through a vote" {
  history = robot.raise(1, :careless)
  expect Head.all.any(head => not history.replay().pet.mind(head).is_awake)
  tab = open_kit(history.offers)
  expect tab.count(css(".queue li")) == 3 and tab.count(css(".queue .asleep")) == 0
}

test "if the only head that's awake is too scared, nobody is marked and the body stays put" {
  offers: List<List<Thing>> = [
    [:steak, :boot],
    [:butterfly, :crag],
    [:thistle, :mouse],
    [:roof, :haystack],
  ]
  pip = History { name: "Pip", seed: 370, offers, is_heir: true }
  tab = open_family(three_generations()[..2] + [pip])
  set_out(tab, [:steak, :fish])
  expect hint(tab) == "Nobody will vote for any of this."
  expect queue(tab) == "Goat waited 2 too scared, Snake waited 1 sleeps, Lion waited 0 sleeps"
  expect trust(tab) == "15 0 9" and tab.is_visible("1 of 6 full")

  tab.click("Call the vote")
  expect headline(tab) == "Nobody voted, so the body stays put."
  expect tab.texts(css("#result p")) == ["Goat was too scared to vote."]
  expect notes(tab) == ["No deals, and no hard feelings."]
  expect trust(tab) == "15 0 9" and tab.is_visible("1 of 6 full")
}

test "a lone voter is marked and wins, and the result names the scared head but not the sleeper" {
  offers: List<List<Thing>> = [
    [:mouse, :pepper],
    [:butterfly, :crag],
    [:thistle, :cream],
    [:box, :cave],
    [:mouse, :pepper],
  ]
  pip = History { name: "Pip", seed: 5, offers, is_heir: true }
  tab = open_family([history_of(:quarrel), pip])
  set_out(tab, [:pond, :flute])
  expect queue(tab) == "*Snake waited 2, Goat waited 1 sleeps, Lion waited 0 too scared"
  expect trust(tab) == "14 4 2"

  _ = hear_talks(tab)
  expect headline(tab) == "It's the pond, by 1 vote to 0."
  expect tab.texts(css("#result p")) == ["Lion was too scared to vote."]
  expect not tab.has_text(css("#result"), "Goat")
  expect trust(tab) == "13 1 1"
}
