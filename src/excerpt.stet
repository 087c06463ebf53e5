// Chooses the words that a note quotes.
import unicode
import ./own_words
import ./removed_text { RemovedText }
import ./words

const max_characters = 120
const quotation_marks: [Str] = ["\"", "&quot;", "“", "”", "„", "«", "»", "「", "『"]

// Returns the beginning of what the author wrote, up to the first word that repeats removed text.
// It's none if that leaves no words.
pub fn of(text: Str, discussion: Str, removed: RemovedText, answers_removed_post: Bool) -> Text? {
  own = own_words.of(text)
  var limit = unicode.first_graphemes(own, max_characters).size

  // The export may not have the removed post's text, so assume that any quotation is from it.
  if answers_removed_post {
    for mark in quotation_marks { limit = min(limit, own.find_bytes(mark) else limit) }
  }

  // This looks past the limit, so that a repeat is found even if only its beginning would fit.
  found = words.split(own)
  for at, word in found {
    if word.end > limit or removed.begins(discussion, found[at..]) {
      return cut(own, min(word.start, limit))
    }
  }

  if found.is_empty() { none } else if limit < own.size { cut(own, limit) } else { own }
}

// Goes back to the last space, so as not to leave half of a link or a contraction. Other scripts
// may have no spaces to go back to.
fn cut(text: Str, end: Size) -> Text? {
  var head = text[..end]
  if text[end] != ' ' and head.cut_last(' ') is (before, some(last)) and last.is_ascii() {
    head = before
  }

  if words.split(head).is_empty() { none } else { head.trim_suffix(" …") + "…" }
}
