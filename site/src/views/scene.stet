// The meadow, with the chimera in it.
import ../art/chimera { Chimera }
import ../art/meadow { Meadow }
import ../art/portraits { Portrait, left_to_right }
import ../art/props { Prop }
import ../rules/stomach
import ../rules/things { Kind, Thing }
import ../story/tableau { Tableau, side_of }
import ./bubbles { Bubbles }

pub view Scene(tableau: Tableau, name: Str) {
  <div class="scene" class.flying={tableau.is_flying} style.--growth={tableau.growth}>
    <svg
      viewBox="0 0 1000 560"
      preserveAspectRatio="xMidYMax slice"
      role="img"
      aria-label="{name} in the meadow"
    >
      <Meadow occasion={tableau.occasion} is_far_below={tableau.is_flying}/>
      <g transform="translate(500 452)"><Animal tableau={tableau}/></g>
      for thing in tableau.offers { <Offer thing={thing} tableau={tableau}/> }
    </svg>
    <Bubbles speech={tableau.speech}/>
  </div>
}

// Once there's a winner, the body runs over to fetch it.
view Animal(tableau: Tableau) {
  <g
    class="animal"
    class.fetching={tableau.winner is not none}
    data-side={side_of(tableau.winner, tableau.offers)}
  >
    <ellipse class="shadow" rx="150" ry="16"/>
    <g class="body" class.playing={tableau.winner?.kind == Kind.game}>
      <Chimera looks={tableau.looks} growth={tableau.growth} wingspan={tableau.wingspan}>
        <Belly contents={tableau.belly}/>
      </Chimera>
    </g>
  </g>
}

// A thing that's been set out, with a badge for each head that's backing it.
view Offer(thing: Thing, tableau: Tableau) {
  live backers = left_to_right.filter(head => tableau.ballots.of(head) == thing)

  // The winner is brought to the front, so whatever was there moves to the place that it left.
  live own_side = side_of(thing, tableau.offers)
  live side = if @own_side == 0 { side_of(tableau.winner, tableau.offers) } else { @own_side }

  <g
    id="offer-{thing.name}"
    class="offer {thing.kind.name}"
    class.won={tableau.winner == thing}
    class.lost={tableau.winner is some(other) and other != thing}
    data-side={@side}
  >
    <g class="prize"><g class="pop"><Prop thing={thing}/></g></g>
    for i, head in @backers key head {
      <g
        class="backer"
        data-head={head.name}
        transform="translate({i * 42 - (@backers.size - 1) * 21} 0)"
      >
        <g class="ink pop {head.name}">
          <circle r="20"/>
          <g transform="scale(0.26)"><Portrait head={head}/></g>
        </g>
      </g>
    }
  </g>
}

// The stomach fills from the bottom, in two rows of three.
pub view Belly(contents: [Thing]) {
  <g class="belly">
    for slot in 0..stomach.capacity {
      <g transform="translate({slot % 3 * 33 - 33} {17 - slot / 3 * 33})">
        if contents.get(slot) is some(thing) {
          <g transform="scale(0.33)"><g class="pop"><Prop thing={thing}/></g></g>
        } else {
          <circle r="11" fill="#f3dcab" stroke="none"/>
        }
      </g>
    }
  </g>
}
