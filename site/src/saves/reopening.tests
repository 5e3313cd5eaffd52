// A save opens where it left off. On the page itself, the rules and the luck run as JavaScript.
import test_tabs { BrowserTab, css }
import ../helpers/browser { open_kit, open_save, stored_text }
import ../helpers/keeper { hold_vote }
import ../helpers/reading { backers, ending, trust }
import ./weeks { Week, history_of }

with test_tabs

table adult_of(week: Week) -> (Str, Str) {
  :harmony    => ("Mabel the Three-Part Harmony", "19 19 19")
  :committee  => ("Quorum the Standing Committee", "19 14 14")
  :go_between => ("Gerald the Awkward Sandwich", "6 17 20")
  :left_out   => ("Zoë the Couple with a Lodger", "0 20 0")
  :quarrel    => ("Rumpus the Walking Argument", "2 0 6")
}

test "a saved week opens on the adult that it ended with, and the save is left as it was" {
  for week in Week.all {
    (title, figures) = adult_of(week)
    tab = open_save(week.save())
    expect ending(tab) == title
    expect trust(tab) == figures
    expect tab.count(css(".flying")) == if week == :harmony { 1 } else { 0 }
    expect stored_text(tab) == week.save()
    tab.close()
  }
}

// The record lists each favor as "debtor>creditor".
fn expect_accounts(tab: BrowserTab, line: Str) {
  favors = line.bytes.count(byte => byte == '>')
  expect tab.texts(css("#favors small")) == ["{favors} owed · {favors} due"]
  accounts = ["goat", "lion", "snake"].map(name => {
    owes = line.words().list().count(word => word.starts_with("{name}>"))
    due = line.words().list().count(word => word.contains(">{name}"))
    "owes {owes} · due {due}"
  })

  expect tab.texts(css(".account")) == accounts
}

test "a week that's played again shows each vote as it was, and is saved in the same words" {
  set_time_limit(120s)
  week = Week.go_between
  record = week.record()
  tab = open_save(`{"name":"Gerald","seed":897518527,"offers":[]}`)
  for turn, offers in history_of(week).offers {
    hold_vote(tab, offers)
    var votes: List<Text> = ["-", "-", "-"]
    for thing in offers {
      for head in backers(tab, thing) {
        expect votes[Int(head)] == "-"
        votes[Int(head)] = thing.name
      }
    }

    won = offers.first_where(thing => tab.count(css("#offer-{thing.name}.won")) == 1)?.name else "-"
    expect record[turn].contains("; votes {votes.join(" ")}; won {won}; trust {trust(tab)};")
    expect record[turn].contains("; full {tab.count(css(".belly [data-thing]"))};")
    expect_accounts(tab, record[turn])

    // Going on and reloading have to lead to the same place.
    if turn % 3 == 0 { tab.reload() } else { tab.click(css(".tray .primary")) }
  }

  expect stored_text(tab) == week.save()
}

test "a vote can't be taken back by reloading" {
  tab = open_kit()
  hold_vote(tab, [:fish, :cabbage])
  tab.reload()
  expect tab.texts(css(".temptation b")) == ["Butterfly", "Yarn", "Drum", "Pond"]
}
