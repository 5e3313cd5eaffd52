// The speech bubbles, which are HTML so that their text wraps.
import ../art/portraits { left_to_right }
import ../rules/heads { PerHead }

pub view Bubbles(speech: PerHead<Text?>) {
  <div class="bubbles">
    for head in left_to_right {
      if speech.of(head) is some(words) {
        <p class="bubble pop {head.name}" key={words}>
          <span class="sr-only">"{head.title}: "</span>{words}
        </p>
      }
    }
  </div>
}
