// The saved weeks on the page itself, where the rules and the luck run as JavaScript.
import json
import test_tabs { BrowserTab, css, open_tab }
import ../keeper
import ../rules/heads { Head }
import ../rules/life { History }
import ./weeks { Week }

with test_tabs

fn open_save(save: Str) -> BrowserTab {
  tab = open_tab("/")
  tab.store(:local, "chimera", save)
  tab.reload()
  tab
}

table ending(week: Week) -> (Str, Str) {
  :harmony    => ("Mabel the Three-Part Harmony", "19 19 19")
  :committee  => ("Quorum the Standing Committee", "19 14 14")
  :go_between => ("Gerald the Awkward Sandwich", "6 17 20")
  :left_out   => ("Zoë the Couple with a Lodger", "0 20 0")
  :quarrel    => ("Rumpus the Walking Argument", "2 0 6")
}

test "a saved week opens on the adult that it ended with, and the save is left as it was" {
  for week in Week.all {
    (title, trust) = ending(week)
    tab = open_save(week.save())
    expect tab.texts(css(".epilogue h2")) == [title]
    expect tab.texts(css(".pair b")).join(" ") == trust
    expect tab.count(css(".flying")) == if week == :harmony { 1 } else { 0 }
    expect tab.stored(:local, "chimera") == week.save()
    tab.close()
  }
}

test "a week that's played again shows each vote as it was, and is saved in the same words" {
  set_time_limit(120s)
  week = Week.go_between
  record = week.record()
  tab = open_save(`{"name":"Gerald","seed":897518527,"offers":[]}`)
  for turn, offers in json.decode<History>(week.save()).offers {
    keeper.hold_vote(tab, offers)
    votes = Head.all.map(
      head => offers.first_where(thing => keeper.backers(tab, thing).has(head))?.name else "-"
    )
    won = offers.first_where(thing => tab.count(css("#offer-{thing.name}.won")) == 1)?.name else "-"
    trust = tab.texts(css(".pair b"))
    expect record[turn].contains("; votes {votes.join(" ")}; won {won}; trust {trust.join(" ")};")
    expect record[turn].contains("; full {tab.count(css(".belly [data-thing]"))};")

    // Going on and reloading have to lead to the same place.
    if turn % 3 == 0 { tab.reload() } else { tab.click(css(".tray .primary")) }
  }

  expect tab.stored(:local, "chimera") == week.save()
}
