// Every adult, with the newest first.
import ../art/chimera { Chimera }
import ../game
import ../rules/life { Life }
import ../saving
import ../story/epilogue
import ../story/tableau
import ./adult { Figures }
import ./booklet { Booklet }
import ./diary { Diary }
import ./inheritance { Levels }
import ./scene { Belly }

// `adults` has the oldest first.
pub view Album(adults: [Life]) {
  // This is the adult and not its place, which a release in another tab can give to another.
  var opened: Life? = none
  live newest_first = List.filled_by(adults.size, i => adults.size - 1 - i)

  <p class="kinds">"{epilogue.kinds_met(adults)} of {epilogue.kinds} kinds of adult met."</p>
  if adults.is_empty() {
    <p>"Nobody is in the album. Finish a week, and the adult will be kept here."</p>
  }
  if saving.damage is not none {
    <p class="alert">"No adult can be released while your saved game is damaged."</p>
  }

  // This takes the focus when a release removes the button that had it.
  <div class="adults" tabindex="-1">
    for place in @newest_first key place row_height 190 {
      <Keepsake
        adult={adults[place]}
        on.open={@opened = adults[place]}
        on.release={game.ask_to_release(place)}
      />
    }
  </div>
  if @opened is some(adult) and adults.has(adult) {
    <Booklet title="{adult.name}'s diary" on.close={@opened = none}>
      <Diary legacy={adult.legacy} episodes={adult.episodes}/>
    </Booklet>
  }
}

view Keepsake(adult: Life, on.open, on.release) {
  live trust = adult.pet.council.trust

  <article class="keepsake">
    <Picture adult={adult}/>
    <header>
      <div>
        <h3>{epilogue.full_name(adult)}</h3>
        <small>
          if adult.legacy is some(legacy) { "Child of {legacy.parent}" } else { "From a wild egg" }
        </small>
      </div>
      <div class="actions">
        <button class="small" aria-label="{adult.name}'s diary" on.click={on.open()}>
          "Diary"
        </button>
        <button
          class="small"
          aria-label="Release {adult.name}"
          disabled={saving.damage is not none}
          on.click={on.release()}
        >
          "Release"
        </button>
      </div>
    </header>
    <div class="facts">
      <div><h4>"Final trust"</h4><Levels trust={@trust}/></div>
      <Figures life={adult}/>
    </div>
  </article>
}

view Picture(adult: Life) {
  live pose = tableau.grown(adult.pet)

  <svg
    class="picture"
    viewBox="-345 -450 690 570"
    role="img"
    aria-label="A picture of {adult.name}"
  >
    if @pose.is_flying {
      <ellipse cy="130" rx="320" ry="70" fill="#fff"/>
    } else {
      <ellipse cy="110" rx="520" ry="180" fill="#aed581"/>
    }
    <Chimera looks={@pose.looks} growth={@pose.growth} wingspan={@pose.wingspan}>
      <Belly contents={@pose.belly}/>
    </Chimera>
  </svg>
}
