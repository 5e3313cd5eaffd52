// The meadow, with the chimera in it.
import ../art/chimera { Chimera }
import ../art/meadow { Meadow }
import ../art/props { Prop }
import ../rules/stomach
import ../rules/things { Thing }
import ../story/tableau { Tableau }

pub view Scene(tableau: Tableau, name: Str) {
  <div class="scene">
    <svg
      viewBox="0 0 1000 560"
      preserveAspectRatio="xMidYMax slice"
      role="img"
      aria-label="{name} in the meadow"
    >
      <Meadow occasion={tableau.occasion}/>
      <g transform="translate(500 462)">
        <ellipse class="shadow" rx="150" ry="16"/>
        <Chimera looks={tableau.looks} growth={tableau.growth} wingspan={tableau.wingspan}>
          <Belly contents={tableau.belly}/>
        </Chimera>
      </g>
    </svg>
  </div>
}

// The stomach fills from the bottom, in two rows of three.
view Belly(contents: [Thing]) {
  <g class="belly">
    for slot in 0..stomach.capacity {
      <g transform="translate({slot % 3 * 33 - 33} {17 - slot / 3 * 33})">
        if contents.get(slot) is some(thing) {
          <g transform="scale(0.33)"><g class="pop"><Prop thing={thing}/></g></g>
        } else {
          <circle r="11" fill="#f3dcab" stroke="none"/>
        }
      </g>
    }
  </g>
}
