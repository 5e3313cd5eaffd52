// What has been said so far, for anyone who missed a bubble.
import ../art/portraits { Cameo }
import ../game
import ../story/haggling { Line }

pub view Talks(lines: [Line]) {
  <div class="talks" role="log" aria-label="The talks">
    for i, line in lines key i {
      <p class="{line.speaker.name}">
        <Cameo head={line.speaker}/><span><b>"{line.speaker.title}: "</b>{line.words}</span>
      </p>
    }
  </div>
  <footer class="controls">
    <p class="muted">"The heads are haggling…"</p>
    <button autofocus on.click={game.skip_talks()}>"Skip"</button>
  </footer>
}
