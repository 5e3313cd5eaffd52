// A vote's result, in plain words.
import ../rules/aftermath { Effect }
import ../rules/deals { Deal }
import ../rules/heads { Head }
import ../rules/life { Episode }
import ../rules/tally
import ../rules/trust { Level, Pair }

pub fn headline(episode: Episode) -> Text {
  (ballots, waits) = (episode.vote.ballots, episode.before.council.waits)
  thing = episode.vote.winner else return "Nobody voted, so the body stays put."
  voters = Head.all.filter(head => ballots.of(head) is not none)
  if tally.tie_breaker(ballots, waits) is some(head) {
    is_alone = voters.count(voter => waits.of(voter) == waits.of(head)) == 1
    reason = if is_alone {
      "has waited longest"
    } else {
      "has waited as long as any and hatched first"
    }

    return "A tie! {head.title} {reason}, so it's {thing.noun()}."
  }

  ayes = tally.votes_for(ballots, thing)
  "It's {thing.noun()}, by {ayes.with_noun("vote", "votes")} to {voters.size - ayes}."
}

pub fn roll_call(episode: Episode) -> Text {
  Head.all.map(head => ballot_of(episode, head)).join(" ")
}

// The lines of the roll call that a result has too.
pub fn abstentions(episode: Episode) -> List<Text> {
  Head.all.filter(head => abstained(episode, head)).map(head => ballot_of(episode, head))
}

// This is told after the talks, so it goes by the ballots. A head that lineup.absence showed as too
// scared didn't abstain if a deal then got it to vote.
fn abstained(episode: Episode, head: Head) -> Bool {
  episode.vote.ballots.of(head) is none and episode.before.mind(head).is_awake
}

fn ballot_of(episode: Episode, head: Head) -> Text {
  match episode.vote.ballots.of(head) {
    some(thing) => "{head.title} voted for {thing.noun()}."
    none if abstained(episode, head) => "{head.title} was too scared to vote."
    none => "{head.title} was asleep."
  }
}

// `trust` is the change to each of the pairs that are concerned.
pub data Note { text: Text, trust: Int = 0 }

// All that a result, or an entry in the diary, lists under its headline.
pub fn notes(episode: Episode) -> List<Note> {
  if episode.effects.is_empty() { return [Note { text: "No deals, and no hard feelings." }] }

  var listed = List<Note>()
  for effect in episode.effects {
    listed.push(note(effect))
    if effect is :dealt(Deal { request, terms: :braves })
        and episode.before.council.ledger.oldest(request.partner, request.asker) is some(favor) {
      (debtor, creditor) = (favor.debtor.title, favor.creditor.title)
      listed.push(Note { text: "{debtor} still owes {creditor} for {favor.reason()}." })
    }
  }

  listed + stops(episode).map(stop => Note { text: describe_stop(stop) })
}

// A pair that met an end of the scale, and so moved by less than its badges add up to.
data Stop { pair: Pair, level: Level, change: Int }

spec fn badges(episode: Episode, pair: Pair) -> Int {
  episode.effects.sum(effect => effect.trust_change(pair))
}

spec fn moved(episode: Episode, pair: Pair) -> Int {
  episode.after.council.trust.level(pair) - episode.before.council.trust.level(pair)
}

fn stops(episode: Episode) -> List<Stop> {
  // For each pair, the badges add up to the change in its figure, or else it's listed here.
  claim every pair: Pair {
    result.any(stop => stop.pair == pair) == (moved(episode, pair) != badges(episode, pair))
  }

  // A pair that's listed is at an end, and moved by just what's said, which is less than it earned.
  claim every stop in result {
    stop.level == episode.after.council.trust.level(stop.pair)
      and stop.change == moved(episode, stop.pair)
      and ((stop.level == 20 and 0 <= stop.change < badges(episode, stop.pair))
        or (stop.level == 0 and badges(episode, stop.pair) < stop.change <= 0))
  }

  Pair.all.filter_map(pair => stop_of(episode, pair))
}

fn stop_of(episode: Episode, pair: Pair) -> Stop? {
  level = episode.after.council.trust.level(pair)
  change = level - episode.before.council.trust.level(pair)
  if change == episode.effects.sum(effect => effect.trust_change(pair)) { return none }
  Stop { pair, level, change }
}

fn describe_stop(stop: Stop) -> Text {
  change = if stop.change > 0 {
    "+{stop.change}"
  } else if stop.change < 0 {
    "−{-stop.change}"
  } else {
    "no change"
  }

  "{stop.pair.title()} stop at {stop.level} ({change})."
}

pub fn note(effect: Effect) -> Note {
  claim every pair: Pair {
    effect.trust_change(pair) == 0 or effect.trust_change(pair) == result.trust
  }

  claim any pair: Pair { effect.trust_change(pair) == result.trust }

  changes = Pair.all.map(pair => effect.trust_change(pair))
  Note { text: describe(effect), trust: changes.first_where(change => change != 0) else 0 }
}

pub fn names(heads: [Head]) -> Text { heads.map(head => head.title).join(" and ") }

fn describe(effect: Effect) -> Text {
  match effect {
    :dealt(deal) => describe_deal(deal)
    :agreed => "All three wanted the same thing, which warms every pair."
    :outvoted(head, winners, true) =>
      "{head.title} is dragged into a fear, and sulks at {names(winners)}."
    :outvoted(head, winners, false) => "{head.title} dislikes it, and sulks at {names(winners)}."
    :cheered(head) => "{head.title} enjoys it, and stops sulking."
    :upset(:bellyache) => "It doesn't all fit. The bellyache sours every pair."
    :upset(:hunger) => "The stomach runs dry. Hunger sours every pair."
  }
}

fn describe_deal(deal: Deal) -> Text {
  (asker, partner) = (deal.request.asker.title, deal.request.partner.title)
  match deal.terms {
    :gives_way => "{partner} gives way to {asker}, and earns a favor."
    :repays => "{asker} calls in a favor, and {partner} pays up."
    :braves => "{partner} gets over a fear for {asker}, and earns two favors."
  }
}
