// The words that the heads use.

test "a new fear is named, and not in the words of the head that usually has it" {
  (head, thing) = (each(Head.all), each(Thing.all))
  words = say(head, :dreads(thing), 0)
  if thing.feared_by != head { expect words.contains(thing.noun()) }
  for other in head.others() { expect words != say(other, :dreads(thing), 0) }
}

test "every way to mention a favor says what it was for, and in whose week" {
  (head, variety) = (each(Head.all), each(0..2))
  (debtor, reason) = (head.others()[0], "the drum in Ada's week")
  expect say(head, :reminds(debtor, reason), variety).contains(reason)
  expect say(head, :calls_in(debtor, reason), variety).contains(reason)
}

test "every fear has a line of its own" {
  for thing in Thing.all {
    head: Head = thing.feared_by else continue
    expect say(head, :dreads(thing), 0).lower_ascii().contains(thing.name)
  }
}
