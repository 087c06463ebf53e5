// Chooses the words that a note quotes.
import unicode
import ./emphasis_marks
import ./posts { Language }
import ./removed_text { RemovedText }
import ./seen/seen { Seen }
import ./typed/own_words
import ./typed/readings { Marked }
import ./words

const max_characters = 120

// A character may have any number of accents, and each answer may get a copy of the quote. The
// longest emoji takes only 35 bytes.
const max_bytes = 40 * max_characters

const double_marks =
  "\"“”„\u{201f}⹂«»\u{ff02}\u{275d}\u{275e}「」『』｢｣﹁﹂﹃﹄\u{301d}\u{301e}\u{301f}"

const single_marks = "'‘’‚‛‹›＇❛❜"

// The quote is all of `own`, or a beginning of it and an ellipsis. It takes nothing from `stop` on.
spec fn is_cut_from(quote: [u8], own: [u8], stop: Int) -> Bool {
  size = quote.size - "…".size
  (quote == own and own.size <= stop)
    or (0 <= size <= min(stop, own.size) and quote == own[..size] + "…")
}

// Returns the beginning of what the author wrote, up to the first word that repeats removed text.
// It's none if that leaves no words.
pub fn of(
  text: Str,
  discussion: Str,
  removed: RemovedText,
  answers_removed_post: Bool,
  language: Language? = none,
) -> Text? {
  // So every quote keeps the claims of one of these two.
  claim if language is none {
    result == as_typed(text, discussion, removed, answers_removed_post)
  }

  claim if language is some(known) {
    result == as_seen(text, known, discussion, removed, answers_removed_post)
  }

  match language {
    none => as_typed(text, discussion, removed, answers_removed_post)
    some(known) => as_seen(text, known, discussion, removed, answers_removed_post)
  }
}

// Quotes a post whose language isn't known, markup and all.
fn as_typed(text: Str, discussion: Str, removed: RemovedText, answers_removed_post: Bool) -> Text? {
  spec written = own_words.of(text)
  spec room = unicode.first_graphemes(written.first_bytes(4800), 120).size
  spec repeat = removed.first_repeat(discussion, Marked.of(written), room)
  spec is_wary = answers_removed_post or removed.lacks_text(discussion)
  spec quotation = if is_wary { first_quotation(Marked.of(written)) } else { written.size }

  // A quote is the start of the post's own words. It ends within 120 characters and 4,800 bytes,
  // and before the first repeat or suspect quotation that was found. Finding these is only tested.
  claim if result is some(quote) {
    is_cut_from(quote, written, min(min(room, repeat), quotation))
  }

  // A short post that has neither is quoted whole.
  claim if repeat == written.size and quotation == written.size and words.split(written).size > 0 {
    result == written
  }

  own = own_words.of(text)
  post = Marked.of(own)
  limit = size_that_fits(own)
  stop = min(
    removed.first_repeat(discussion, post, limit),
    first_suspect_quotation(post, discussion, removed, answers_removed_post),
  )

  var head = whole_words(own, stop)
  if stop < limit {
    // What's left of a post that had to be stopped shouldn't be half of a tag, or only tags.
    head = whole_tags(head, post)
    shown = post.read(:shown)
    if not words.split(shown.text).any(word => shown.origin(word.start) < head.size) { return none }
  }

  finish(head, own)
}

// Quotes what a reader saw of a post.
fn as_seen(
  text: Str,
  language: Language,
  discussion: Str,
  removed: RemovedText,
  answers_removed_post: Bool,
) -> Text? {
  spec saw = Seen.of(text, language)
  spec room = unicode.first_graphemes(saw.text.first_bytes(4800), 120).size
  spec repeat = removed.first_seen_repeat(discussion, saw, room)
  spec is_wary = answers_removed_post or removed.lacks_text(discussion)
  spec quotation = if is_wary { first_quotation(saw.marked()) } else { saw.text.size }

  // The same holds as in `as_typed`, of the text that was seen. Finding that is only tested.
  claim if result is some(quote) {
    is_cut_from(quote, saw.text, min(min(room, repeat), quotation))
  }

  claim if repeat == saw.text.size
      and quotation == saw.text.size
      and words.split(saw.text).size > 0 {
    result == saw.text
  }

  seen = Seen.of(text, language)
  post = seen.marked()
  stop = min(
    removed.first_seen_repeat(discussion, seen, size_that_fits(seen.text)),
    first_suspect_quotation(post, discussion, removed, answers_removed_post),
  )

  finish(whole_tags(whole_words(seen.text, stop), post), seen.text)
}

fn size_that_fits(own: Str) -> Size {
  unicode.first_graphemes(own.first_bytes(max_bytes), max_characters).size
}

// `head` is a beginning of `own`.
fn finish(head: Str, own: Str) -> Text? {
  if words.split(head).is_empty() { return none }
  if head.size == own.size { own } else { head.trim_suffix(" …") + "…" }
}

// Returns where a quotation mark stops the quote, or else the post's size. A quotation of a removed
// post may be too short to recognize, or from one whose text the export doesn't have.
fn first_suspect_quotation(
  post: Marked,
  discussion: Str,
  removed: RemovedText,
  answers_removed_post: Bool,
) -> Size {
  may_quote_removed_post = answers_removed_post or removed.lacks_text(discussion)
  if may_quote_removed_post { first_quotation(post) } else { post.text.size }
}

// Returns where the post first has a quotation mark or a <q>, or else its size.
fn first_quotation(post: Marked) -> Size {
  var first = post.tags.first_where(tag => tag.name == "q")?.start else post.text.size
  source = post.read(:source)
  for mark in double_marks.chars {
    if source.text.find_bytes("{mark}") is some(at) { first = min(first, source.origin(at)) }
  }

  // Right after a word, or after its emphasis, a single mark is an apostrophe.
  shown = post.read(:shown)
  var follows_word = false
  for (at, c) in unicode.char_indices(shown.text) {
    if not follows_word and single_marks.contains("{c}") { return min(first, shown.origin(at)) }
    follows_word = words.is_in_word(c) or (follows_word and emphasis_marks.has(c))
  }

  first
}

// Goes back from `limit` to the last space, so as not to leave half of a link or a contraction.
// Other scripts may have no spaces to go back to.
fn whole_words(text: Str, limit: Size) -> Str {
  claim result.size <= limit and text.starts_with(result)
  claim if limit == text.size { result == text }

  if limit == text.size { return text }

  // A word ends at the next space, if not before.
  found = words.split(text[..limit + text[limit..].find_or_end(' ')])
  end = min(found.first_where(word => word.end > limit)?.start else limit, limit)
  head = text[..end]
  if text[end] != ' ' and head.cut_last(' ') is (before, some(last)) and last.is_ascii() {
    return before
  }

  head
}

// Goes back to before any tag or label that `head`, a beginning of the post, ends inside.
fn whole_tags(head: Str, post: Marked) -> Str {
  claim head.starts_with(result)
  claim if head.size == post.text.size { result == head }

  if head.size == post.text.size { return head }
  tag = post.tags.first_where(each => each.start < head.size < each.end) else return head
  head[..tag.start].trim_end()
}
