// Chooses the words that a note quotes.
import unicode
import ./markup { Marked }
import ./own_words
import ./removed_text { RemovedText }
import ./words

const max_characters = 120
const quotation_marks: [Str] = ["\"", "“", "”", "„", "«", "»", "「", "『"]

// Returns the beginning of what the author wrote, up to the first word that repeats removed text.
// It's none if that leaves no words.
pub fn of(text: Str, discussion: Str, removed: RemovedText, answers_removed_post: Bool) -> Text? {
  own = own_words.of(text)
  post = Marked.of(own)
  limit = unicode.first_graphemes(own, max_characters).size
  var stop = removed.first_repeat(discussion, post, limit)

  // The export may not have the removed post's text, so assume that any quotation is from it.
  if answers_removed_post {
    source = post.read(:source)
    for mark in quotation_marks {
      if source.text.find_bytes(mark) is some(at) { stop = min(stop, source.origin(at)) }
    }
  }

  var head = whole_words(own, stop)
  if stop < limit {
    // What's left of a post that had to be stopped shouldn't be half of a tag, or only tags.
    if post.tags.first_where(tag => tag.start < head.size < tag.end) is some(tag) {
      head = own[..tag.start].trim_end()
    }

    shown = post.read(:shown)
    if not words.split(shown.text).any(word => shown.origin(word.start) < head.size) { return none }
  }

  if words.split(head).is_empty() { return none }
  if head.size == own.size { own } else { head.trim_suffix(" …") + "…" }
}

// Goes back from `limit` to the last space, so as not to leave half of a link or a contraction.
// Other scripts may have no spaces to go back to.
fn whole_words(text: Str, limit: Size) -> Str {
  if limit == text.size { return text }

  // A word ends at the next space, if not before.
  found = words.split(text[..limit + text[limit..].find_or_end(' ')])
  end = min(found.first_where(word => word.end > limit)?.start else limit, limit)
  head = text[..end]
  if text[end] != ' ' and head.cut_last(' ') is (before, some(last)) and last.is_ascii() {
    return before
  }

  head
}
