// The ledger as a picture. An arrow runs from each debtor to its creditor, with a coin for each
// favor. An inherited one is silver.
import ../art/portraits { Portrait, left_to_right }
import ../art/props { Prop }
import ../rules/heads { Head }
import ../rules/ledger { Ledger }

table corner(head: Head) -> (F64, F64) {
  :goat  => (50.0, 182.0)
  :lion  => (150.0, 48.0)
  :snake => (250.0, 182.0)
}

pub view Favors(ledger: Ledger) {
  live owed = Head.all.sum(head => ledger.owed_by(head))
  live due = Head.all.sum(head => ledger.due_to(head))

  <section class="panel" id="favors">
    <header><h2>"Favors"</h2><small>"{@owed} owed · {@due} due"</small></header>
    <svg viewBox="0 0 300 236" role="img" aria-label={in_words(ledger)}>
      for head in left_to_right {
        (x, y) = corner(head)
        <g transform="translate({x} {y}) scale(0.4)"><Portrait head={head}/></g>
        <text class="account" x={x} y={if head == :lion { y - 36.0 } else { y + 49.0 }}>
          "owes {ledger.owed_by(head)} · due {ledger.due_to(head)}"
        </text>
        for creditor in head.others() {
          if ledger.debt(head, creditor) > 0 {
            <Debt ledger={ledger} debtor={head} creditor={creditor}/>
          }
        }
      }
      if ledger.favors.is_empty() { <text class="square" x="150" y="136">"All square"</text> }
    </svg>
    for ancestor in Set.of(ledger.favors.filter_map(favor => favor.ancestor)) {
      things =
        ledger.favors.filter(favor => favor.ancestor == ancestor).map(favor => favor.thing.noun())
      <p class="legend"><b>"From {ancestor}'s week: "</b>{things.join(", ")}</p>
    }
  </section>
}

fn in_words(ledger: Ledger) -> Text {
  if ledger.favors.is_empty() { return "Nobody owes a favor." }
  ledger.favors.map(favor => favor.in_words()).join(" ")
}

// This is drawn pointing right and then turned. It keeps to one side, to leave room for a debt that
// runs the other way.
view Debt(ledger: Ledger, debtor: Head, creditor: Head) {
  ((x1, y1), (x2, y2)) = (corner(debtor), corner(creditor))
  degrees = (y2 - y1).atan2(x2 - x1).to_degrees().round()
  coins = ledger.favors.filter(favor => favor.debtor == debtor and favor.creditor == creditor)

  <g
    class="debt {debtor.name}"
    transform="translate({(x1 + x2) / 2.0} {(y1 + y2) / 2.0}) rotate({degrees}) translate(0 14)"
  >
    <title>"{debtor.title} owes {creditor.title}"</title>
    <path d="M-48 0H50m-9-7l9 7l-9 7"/>
    for i, coin in coins key i {
      <g transform="translate({i * 24 - (coins.size - 1) * 12 - 3} 0) rotate({-degrees})">
        <g class="pop" class.inherited={coin.ancestor is not none}>
          if coin.ancestor is not none { <title>{coin.in_words()}</title> }
          <circle r="13"/>
          <g transform="scale(0.2)"><Prop thing={coin.thing}/></g>
        </g>
      </g>
    }
  </g>
}
