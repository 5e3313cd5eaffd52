// What an heir inherited, and then every vote so far, with the latest first.
import ../art/props { PropIcon }
import ../rules/calendar
import ../rules/legacy { Legacy }
import ../rules/life { Episode }
import ../story/report
import ./inheritance { Inheritance }
import ./result { Notes }

pub view Diary(legacy: Legacy?, episodes: [Episode]) {
  if legacy is some(left) {
    <section class="preface">
      <h3>"Inherited from {left.parent}"</h3><Inheritance legacy={left}/>
    </section>
  }
  if episodes.is_empty() {
    <p>"Nothing has happened yet. Call a vote, and it will be written down here."</p>
  }
  for episode in episodes.reversed() key episode.before.turn {
    <article class="entry">
      if episode.vote.winner is some(thing) { <PropIcon thing={thing}/> }
      <div>
        <small>"Day {calendar.day(episode.before.turn)}, {episode.before.occasion().name}"</small>
        <h3>{report.headline(episode)}</h3>
        <p class="muted">{report.roll_call(episode)}</p>
        <Notes episode={episode}/>
      </div>
    </article>
  }
}
