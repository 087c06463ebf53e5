// Decides what counts as the text of a removed post, and recognizes it when another post repeats
// it. Only hashes are kept, so nothing here can be printed. A collision would only make a quote
// shorter.
import unicode
import xxh
import ./addresses
import ./emphasis_marks
import ./numbers { Number }
import ./posts { Language }
import ./runs { Run, Runs, key_of }
import ./seen/seen { Seen }
import ./stand_ins
import ./typed/asides
import ./typed/own_words
import ./typed/readings { Marked }
import ./words { Word }

const run_of_digits = 5

pub type RemovedText { in_discussion: Map<Text, Traces> = Map(), anywhere: Set<u64> = Set() }

// What was removed from one discussion.
type Traces {
  phrases: Set<u64> = Set(),
  link_cores: Set<u64> = Set(),
  mail_cores: Set<u64> = Set(),
  digit_runs: Set<u64> = Set(),
  lacks_text: Bool = false,
}

const no_traces = Traces {}

pub fn RemovedText.new() -> RemovedText { RemovedText {} }

// Records a deleted, hidden or missing post. `text` is what the export has of it.
pub fn RemovedText.add(edit self, discussion: Str, text: Str?, language: Language?) {
  post = text else return @add_unknown(discussion)
  if stand_ins.is_stand_in(post) {
    @add_unknown(discussion)
    @add_parts(discussion, stand_ins.leftovers(post))
    return
  }

  if stand_ins.is_emptied(post) { @add_unknown(discussion) }
  @add_typed(discussion, post)
  if language is some(known) { @add_seen(discussion, post, known) }
}

// Records a post as it was typed, hidden parts and all.
fn RemovedText.add_typed(edit self, discussion: Str, text: Str) {
  @add_parts(discussion, text)

  // A post may be shorter than a run, or be so without its quotes, and that's how others repeat it.
  @add_whole(discussion, text)
  own = own_words.of(text)
  if own != text { @add_whole(discussion, own) }

  // A > that begins a spoiler, or that's inside a comment, only looks like a block quote's.
  masked = asides.without_comments(text)
  opened = own_words.with_spoilers_opened(masked)
  if opened != text { @add_whole(discussion, own_words.of(opened)) }
}

// Records what a reader saw of a post, in which nothing is a block quote.
fn RemovedText.add_seen(edit self, discussion: Str, post: Str, language: Language) {
  var texts = seen.versions(post, language).map(version => html_as_references(version))

  // A picture by reference is quoted as it's typed, but a reader saw none of its words.
  if language == :markdown {
    texts += texts.filter(text => text.contains("![")).map(text => asides.without_pictures(text))
  }

  for text in texts {
    if text == post { continue }  // `add_typed` has recorded it.
    @add_parts(discussion, text)
    @add_whole(discussion, text)
  }
}

// What a reader saw may still have markup that's shown as it's typed, such as BBCode or a link by
// reference, and that mustn't hide a repeat either. So it's read by `Marked.of`, as a post is. But
// its < and & are only text, and these two keep them from beginning a tag or a reference.
//
// A removed post gets references, which are read back as < and &, since a link has to keep its &.
fn html_as_references(shown: Str) -> Text { shown.replace("&", "&amp;").replace("<", "&lt;") }

// A quoted post is cut at the position of its repeat, so there each has to stay one byte. It gets
// commas, which are never markup, and which part words and numbers as < and & do.
fn html_as_commas(shown: Str) -> Text { shown.replace("&", ",").replace("<", ",") }

// Records the runs of words in `text`, or all of it if it's shorter than a run.
fn RemovedText.add_whole(edit self, discussion: Str, text: Str) {
  edit phrases = @in_discussion.get_or_insert(discussion, Traces {}).phrases
  for reading in Marked.of(text).shown_and([:prose]) {
    each_run(reading.text, runs.in_discussion, run => {
      if run.size == runs.in_discussion or run.is_whole { phrases.add(run.key) }
    })
  }
}

// Records the runs of words, the addresses and the numbers in `text`, which needn't be a whole
// post.
fn RemovedText.add_parts(edit self, discussion: Str, text: Str) {
  post = Marked.of(text)
  edit traces = @in_discussion.get_or_insert(discussion, Traces {})
  for reading in post.shown_and([:source]) {
    traces.add_addresses(reading.text)
    if without_emphasis(reading.text) is some(plain) { traces.add_addresses(plain) }
    for number in numbers.find(reading.text) { traces.digit_runs.extend(digit_runs(number)) }
  }

  edit phrases = traces.phrases
  for reading in post.shown_and([:prose]) {
    each_run(reading.text, runs.anywhere, run => {
      if run.size == runs.anywhere { @anywhere.add(run.key) }
      if run.size == runs.in_discussion { phrases.add(run.key) }
    })

    for part in unicode.words(reading.text) {
      if is_identifying(part) { add_runs_or_whole(edit phrases, words.split(part)) }
    }
  }
}

// Records that a post was removed from this discussion, and that the export doesn't have its text.
fn RemovedText.add_unknown(edit self, discussion: Str) {
  @in_discussion.get_or_insert(discussion, Traces {}).lacks_text = true
}

pub fn RemovedText.lacks_text(self, discussion: Str) -> Bool {
  @in_discussion.get(discussion)?.lacks_text else false
}

// A link or a mail address is often why a post was removed, however short it is.
fn Traces.add_addresses(edit self, text: Str) {
  for link in addresses.links(text) {
    core = text[link.core..link.end]
    if words.split(core).is_empty() { continue }
    @add_link_core(core)
    add_runs_or_whole(edit @phrases, words.split(text[link.start..link.end]))
  }

  // With no scheme, a short link's words are no repeat unless they're written as a link.
  for link in addresses.bare_links(text) {
    @add_link_core(text[link.core..link.end])
    add_runs(edit @phrases, words.split(text[link.start..link.end]), runs.in_discussion)
  }

  for address in addresses.mail(text) {
    @mail_cores.add(key_of(words.split(text[address.core..address.end])))
    add_runs_or_whole(edit @phrases, words.split(text[address.start..address.end]))
  }
}

// Emphasis may begin or end anywhere in an address. A mark that has no partner isn't emphasis.
// Returns none if that leaves the text as it is.
fn without_emphasis(text: Str) -> Text? {
  var plain: Text? = none
  for mark in emphasis_marks.all {
    if text.count(mark) > 1 { plain = (plain else text).replace(mark, "") }
  }

  plain
}

// A link is the same one with another query or anchor, or with none.
fn Traces.add_link_core(edit self, core: Str) {
  page = words.split(core.cut_in(ascii_set("?#")).0)
  if not page.is_empty() {
    @link_cores.add(key_of(page.first_items(runs.in_discussion)))
  }
}

// So is something that's only like an address or a number, such as "@bo.lee" or "555,0199".
fn is_identifying(part: Str) -> Bool {
  (part.has('@') and part.trim_chars(".").has('.'))
    or part.contains("://")
    or part.bytes.count(c => c.is_digit()) >= run_of_digits
}

fn each_run(text: Str, max_size: Int, visit: fn(Run)) {
  found = Runs.of(text)
  for first in 0..found.parts.size { found.each_from(first, max_size, visit) }
}

fn add_runs_or_whole(edit phrases: Set<u64>, text: [Word]) {
  if not text.is_empty() {
    add_runs(edit phrases, text, min(text.size, runs.in_discussion))
  }
}

fn add_runs(edit phrases: Set<u64>, text: [Word], length: Int) {
  for end in length..=text.size { phrases.add(key_of(text[end - length..end])) }
}

// Returns where a post in this discussion first repeats removed text, or `limit` if that's sooner.
// It looks past the limit, so that a repeat is found even if only its beginning comes before it.
pub fn RemovedText.first_repeat(self, discussion: Str, post: Marked, limit: Size) -> Size {
  claim result <= limit

  traces = @in_discussion.get(discussion) else no_traces
  var first = limit
  for reading in post.shown_and([:prose, :source]) {
    text = reading.text
    found = Runs.of(text)
    for at, part in found.parts {
      if reading.origin(part.start) >= first { break }
      var is_repeat = false
      found.each_from(at, runs.anywhere, run => {
        if @has_long_run(run) or traces.has_run(text, run) { is_repeat = true }
      })

      // Half of an address is no better than all of it.
      if is_repeat {
        first = min(first, reading.origin(addresses.start_around(text, part.start)))
      }
    }

    for address in addresses.mail(text) {
      if traces.mail_cores.has(key_of(words.split(text[address.start..address.end]))) {
        first = min(first, reading.origin(address.start))
      }
    }

    for number in numbers.find(text) {
      if digit_runs(number).any(run => traces.digit_runs.has(run)) {
        first = min(first, reading.origin(number.start))
      }
    }
  }

  first
}

// The same for what a reader saw of a post.
pub fn RemovedText.first_seen_repeat(self, discussion: Str, post: Seen, limit: Size) -> Size {
  claim result <= limit

  var first = @first_repeat(discussion, post.marked(), limit)

  // Markup that's shown as it was typed, such as BBCode, doesn't hide a repeat either.
  shown = post.without_labels()
  first = @first_repeat(discussion, Marked.of(shown), first)
  if not shown.has('<') and not shown.has('&') { return first }

  // That skipped any HTML that's shown. `add_seen` keeps it as words, so this has to as well.
  @first_repeat(discussion, Marked.of(html_as_commas(shown)), first)
}

fn RemovedText.has_long_run(self, run: Run) -> Bool {
  run.size == runs.anywhere and @anywhere.has(run.key)
}

// Returns whether this run of `text` is a phrase or a link.
fn Traces.has_run(self, text: Str, run: Run) -> Bool {
  if run.size > runs.in_discussion { return false }

  // "A tea shop" doesn't repeat the link to tea.shop.
  @phrases.has(run.key) or (@link_cores.has(run.key) and not text[run.start..run.end].has(' '))
}

fn digit_runs(number: Number) -> List<u64> {
  var keys = List<u64>()
  for end in run_of_digits..=number.digits.size {
    keys.push(xxh.xxh64(number.digits[end - run_of_digits..end]))
  }

  keys
}
