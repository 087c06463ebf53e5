// Recognizes the words of deleted and hidden posts when another post repeats them. Only hashes are
// kept, so nothing here can be printed. A collision would only make a quote shorter.
import splitmix
import unicode
import ./markup { Marked }
import ./own_words
import ./words { Word }

// How many words in a row count as a repeat. Unrelated discussions share short phrases by chance.
const run_in_discussion = 4
const run_anywhere = 8

pub type RemovedText { in_discussion: Map<Text, Set<u64>> = Map(), anywhere: Set<u64> = Set() }

pub fn RemovedText.new() -> RemovedText { RemovedText {} }

pub fn RemovedText.add(edit self, discussion: Str, text: Str) {
  edit phrases = @in_discussion.get_or_insert(discussion, Set())
  for reading in Marked.of(text).shown_and(:prose) {
    all_words = words.split(reading.text)
    add_runs(edit @anywhere, all_words, run_anywhere)
    add_runs(edit phrases, all_words, run_in_discussion)
    for part in unicode.words(reading.text) {
      if is_identifying(part) { add_runs_or_whole(edit phrases, words.split(part)) }
    }
  }

  // A post may be shorter than a run, or be so without its quotes, and that's how others repeat it.
  for whole in [copy text, own_words.of(text)] {
    add_runs_or_whole(edit phrases, words.split(Marked.of(whole).read(:shown).text))
  }
}

// A mail address, a link or a long number is often why a post was removed, however short it is.
fn is_identifying(part: Str) -> Bool {
  (part.has('@') and part.trim_chars(".").has('.'))
    or part.contains("://")
    or part.bytes.count(c => c.is_digit()) >= 5
}

fn add_runs_or_whole(edit phrases: Set<u64>, text: [Word]) {
  if not text.is_empty() {
    add_runs(edit phrases, text, min(text.size, run_in_discussion))
  }
}

fn add_runs(edit phrases: Set<u64>, text: [Word], length: Int) {
  for end in length..=text.size { phrases.add(key_of(text[end - length..end])) }
}

// Returns where a post in this discussion first repeats removed text, or `limit` if that's sooner.
// It looks past the limit, so that a repeat is found even if only its beginning comes before it.
pub fn RemovedText.first_repeat(self, discussion: Str, post: Marked, limit: Size) -> Size {
  var first = limit
  for reading in post.shown_and(:source) {
    found = words.split(reading.text)
    for at, word in found {
      origin = reading.origin(word.start)
      if origin >= first { break }
      if @begins(discussion, found[at..]) { first = origin }
    }
  }

  first
}

// Returns whether `rest`, which is a part of a post in this discussion, begins with removed text.
fn RemovedText.begins(self, discussion: Str, rest: [Word]) -> Bool {
  if rest.size >= run_anywhere and @anywhere.has(key_of(rest[..run_anywhere])) { return true }
  phrases = @in_discussion.get(discussion) else return false
  for length in 1..=min(rest.size, run_in_discussion) {
    if phrases.has(key_of(rest[..length])) { return true }
  }

  false
}

fn key_of(phrase: [Word]) -> u64 {
  var key: u64 = 0
  for word in phrase { key = splitmix.mix(key ^ word.key) }
  key
}
