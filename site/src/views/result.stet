// What came of a vote.
import ../art/props { PropIcon }
import ../game
import ../rules/life { Episode }
import ../rules/pet { Pet }
import ../story/report

pub view Result(episode: Episode) {
  <div class="result">
    if episode.vote.winner is some(thing) { <PropIcon thing={thing}/> }
    <div id="result">
      <h2>{report.headline(episode)}</h2>
      for line in report.abstentions(episode) { <p>{line}</p> }
      <Notes episode={episode}/>
    </div>
  </div>
  <footer class="controls">
    <button class="primary" autofocus aria-describedby="result" on.click={game.move_on()}>
      {next_step(episode.after)}
    </button>
  </footer>
}

fn next_step(pet: Pet) -> Text {
  if pet.is_grown() { return "Meet the adult" }
  if pet.occasion() == :breakfast { "Sleep till morning" } else { "On to {pet.occasion().name}" }
}

pub view Notes(episode: Episode) {
  <ul class="notes">
    for i, note in report.notes(episode) key i {
      <li>
        {note.text}
        if note.trust > 0 { " " <b class="gain">"+{note.trust} trust"</b> }
        if note.trust < 0 { " " <b class="loss">"−{-note.trust} trust"</b> }
      </li>
    }
  </ul>
}
