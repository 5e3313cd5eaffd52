// The first screen, where the keeper names an egg.
import ../art/face { Look }
import ../art/meadow { Meadow }
import ../art/portraits { Portrait }
import ../game
import ../rules/legacy { Legacy }
import ./inheritance { Inheritance }

pub view Nest() {
  var name = ""
  live has_heir = game.next_legacy is not none

  <main class="nest" class.two-eggs={@has_heir}>
    <div class="scene">
      <svg
        viewBox="0 0 1000 560"
        preserveAspectRatio="xMidYMax slice"
        role="img"
        aria-label={
          if @has_heir {
            "Two eggs, with three heads peering out of each"
          } else {
            "Three heads peering out of one egg"
          }
        }
      >
        <Meadow occasion={:breakfast}/>
        if @has_heir {
          <g transform="translate(350 540) scale(0.84)"><Egg shell="#ffe9a3"/></g>
          <g transform="translate(650 540) scale(0.84)"><Egg/></g>
        } else {
          <g transform="translate(500 515) scale(1.3)"><Egg/></g>
        }
      </svg>
    </div>
    <form class="sheet" on.submit={game.hatch(@name, @has_heir)}>
      // However short the window is, nobody can reach an egg without passing the warning.
      if game.has_chimera { <WayBack/> }
      <div>
        <h2>"It has three opinions and one set of legs."</h2>
        <p>
          "You set out the temptations. The heads vote, trade favors and sulk. "
          "Teach them to trust each other in seven days, and your chimera will fly."
        </p>
      </div>
      <label>
        "Name your chimera"
        <input maxlength="20" placeholder={game.suggested_name} value={edit @name}/>
      </label>
      if not @has_heir { <button class="primary">"Hatch the egg"</button> }
      if game.next_legacy is some(legacy) {
        <Choice legacy={legacy} on.wild={game.hatch(@name, false)}/>
      }
    </form>
  </main>
}

view WayBack() {
  live is_young = game.has_young_chimera

  <p class="second-thoughts">
    if @is_young { "A new egg takes the place of {game.name}. " }
    <button type="button" class="link" on.click={game.leave_nest()}>
      if @is_young { "Keep {game.name}" } else { "Back to {game.name}" }
    </button>
  </p>
}

// The heir's button is the one that sends the form.
view Choice(legacy: Legacy, on.wild) {
  <section class="choice heir">
    <header>
      <h3>"{legacy.parent}'s heir"</h3><button class="primary">"Hatch the heir"</button>
    </header>
    <Inheritance legacy={legacy}/>
  </section>
  <section class="choice wild">
    <header>
      <h3>"A wild egg"</h3>
      <button type="button" on.click={on.wild()}>"Hatch a wild egg"</button>
    </header>
    <p>
      "It inherits nothing. It has the usual fears, no favors, and a little trust in every pair."
    </p>
  </section>
}

view Egg(shell: Literal = "#fff8ea") {
  <g class="ink">
    <g class="egg">
      <g transform="translate(-92 -196) rotate(-22)">
        <Portrait head={:goat} look={Look { gaze: 1 }} growth={0.0}/>
      </g>
      <g transform="translate(96 -190) rotate(20)">
        <Portrait head={:snake} look={Look { gaze: -1 }} growth={0.0}/>
      </g>
      <g transform="translate(0 -204)">
        <Portrait head={:lion} look={Look { expression: :happy }} growth={0.0}/>
        <path
          d="M-52-42C-44-112 50-116 58-50l-20 10l-14-14l-18 14l-16-13l-18 17l-10-14z"
          fill={shell}
        />
      </g>
      <path
        d="M-128-148l30 20l28-30l34 22l34-24l34 24l36-24l28 26l32-16C140-50 80 0 0 0S-140-50-128-148z"
        fill={shell}
      />
      <g stroke="none">
        <circle cx="-70" cy="-84" r="19" fill="#cdbdea"/>
        <circle cx="4" cy="-66" r="24" fill="#f8cd7e"/>
        <circle cx="76" cy="-92" r="16" fill="#9edaae"/>
      </g>
    </g>
    <path
      d="M-150-38l36 8l-6-14l50 18l30-8l40 10l44-10l28 8l48-18l-4 14l36-8C130 34-130 34-150-38z"
      fill="#d9a566"
    />
    <path d="M-104-12l50 8M-30-8l56 8M56-2l46-12" stroke-width="2.5"/>
  </g>
}
