// What an heir is born with, for the nest and for the top of its diary.
import ../art/portraits { Cameo }
import ../art/props { PropIcon }
import ../rules/heads { Head }
import ../rules/legacy { Legacy }
import ../rules/trust { Pair, Trust }

pub view Inheritance(legacy: Legacy) {
  <div class="inheritance">
    <section class="fears">
      <h4>"Fears"</h4>
      for head in Head.all { <Fears head={head} legacy={legacy}/> }
    </section>
    <section>
      <h4>"Favors"</h4>
      <ul class="debts">
        for i, favor in legacy.ledger.favors key i {
          <li><PropIcon thing={favor.thing}/><span>{favor.in_words()}</span></li>
        }
        if legacy.ledger.favors.is_empty() { <li>"Nobody owes a favor."</li> }
      </ul>
    </section>
    <section class="starting-trust"><h4>"Trust"</h4><Levels trust={legacy.trust}/></section>
  </div>
}

view Fears(head: Head, legacy: Legacy) {
  <div class="dreads {head.name}">
    <Cameo head={head}/>
    <span class="sr-only">"{head.title} fears"</span>
    <ul>
      for thing in legacy.fears.of(head) {
        is_new = legacy.new_fears.of(head) == thing
        <li class.new={is_new}>
          <PropIcon thing={thing}/>{thing.title}
          if is_new { " " <b>"new"</b> }
        </li>
      }
      if legacy.fears.of(head).is_empty() { <li class="fearless">"Nothing"</li> }
    </ul>
  </div>
}

pub view Levels(trust: Trust) {
  <ul class="levels">
    for pair in Pair.all {
      <li>
        "{pair.title()} " <b>"{trust.level(pair)}"</b>
        if trust.are_friends(pair) { " " <i>"friends"</i> }
      </li>
    }
  </ul>
}
