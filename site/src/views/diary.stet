// Every vote so far, with the latest first.
import ../art/props { PropIcon }
import ../rules/calendar
import ../rules/life { Episode }
import ../story/report
import ./result { Notes }

pub view Diary(episodes: [Episode]) {
  if episodes.is_empty() {
    <p>"Nothing has happened yet. Call a vote, and it will be written down here."</p>
  }
  for episode in episodes.reversed() key episode.before.turn {
    <article class="entry">
      if episode.vote.winner is some(thing) { <PropIcon thing={thing}/> }
      <div>
        <small>"Day {calendar.day(episode.before.turn)}, {episode.before.occasion().name}"</small>
        <h3>{report.headline(episode)}</h3>
        <p class="muted">{report.roll_call(episode)}</p>
        <Notes episode={episode}/>
      </div>
    </article>
  }
}
