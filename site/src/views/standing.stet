// How things stand between the heads.
import ../art/face { Expression, Look }
import ../art/portraits { Cameo }
import ../art/props { PropIcon }
import ../rules/fate { flying_trust }
import ../rules/pet { Pet }
import ../rules/stomach { Stomach }
import ../rules/things { Thing }
import ../rules/trust { Pair, Trust, friendship, full_trust }
import ../story/lineup { Absence }
import ./favors { Favors }

pub view Standing(pet: Pet, offers: [Thing]) {
  <aside class="sheet">
    <TrustBars trust={pet.council.trust}/>
    <Favors ledger={pet.council.ledger}/>
    <Queue pet={pet} offers={offers}/>
    <Fullness belly={pet.stomach}/>
  </aside>
}

fn percent(level: Int) -> Int { level * 100 / full_trust }

view TrustBars(trust: Trust) {
  <section class="panel">
    <header>
      <h2>"Trust"</h2><small>"friends at {friendship} · all at {flying_trust} to fly"</small>
    </header>
    for pair in Pair.all {
      level = trust.level(pair)
      <div class="pair" id="trust-{pair.name}">
        <Cameo head={pair.first}/>
        <div>
          <p>
            "{pair.title()} " if trust.are_friends(pair) { <i>"friends "</i> } <b>"{level}"</b>
          </p>
          <div class="bar">
            <div
              class="fill"
              class.high={level >= flying_trust}
              style.width="{percent(level)}%"
            ></div>
            for mark in [friendship, flying_trust] { <span style.left="{percent(mark)}%"></span> }
          </div>
        </div>
        <Cameo head={pair.second}/>
      </div>
    }
  </section>
}

table face_for(absence: Absence?) -> Expression {
  some(:asleep)     => :asleep
  some(:too_scared) => :scared
  none              => :calm
}

view Queue(pet: Pet, offers: [Thing]) {
  <section class="panel">
    <header><h2>"Who wins a tie"</h2><small>"longest wait first"</small></header>
    <ol class="queue">
      for head in lineup.order(pet, offers) {
        absence = lineup.absence(pet, head, offers)
        <li
          class="{head.name}"
          class.marked={lineup.marked(pet, offers) == head}
          class.asleep={absence == :asleep}
          class.scared={absence == :too_scared}
        >
          <Cameo head={head} look={Look { expression: face_for(absence) }}/>
          <span>
            <b>"{head.title} "</b>"waited {pet.council.waits.of(head)}"
            match absence {
              some(:asleep) => <i>" sleeps"</i>
              some(:too_scared) => <i>" too scared"</i>
              none => {}
            }
          </span>
        </li>
      }
    </ol>
  </section>
}

view Fullness(belly: Stomach) {
  <section class="panel" id="stomach">
    <header>
      <h2>"Stomach"</h2><small>"{belly.contents.size} of {stomach.capacity} full"</small>
    </header>
    <div class="slots">
      for slot in 0..stomach.capacity {
        <span>
          if belly.contents.get(slot) is some(thing) { <PropIcon thing={thing}/> }
        </span>
      }
    </div>
  </section>
}
