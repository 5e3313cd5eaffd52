// Reads the story's words as a player would.
import ../rules/heads { Head }

// Returns the heads in the order in which they're first named.
pub fn named_in(text: Str) -> List<Head> {
  Head.all
    .filter(head => text.contains(head.title))
    .sorted_by(head => text.cut_text(head.title).0.size)
}
