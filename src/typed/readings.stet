// Reads a post as it was typed, through its tags and character references. A quote keeps the post's
// own spelling, so a reading remembers where each part of it was written.
import html
import unicode
import ../emphasis_marks
import ./asides
import ./tags { Tag }

// No one view has every repeat. In "th<b>ie</b>f" tags hide a word, but a tag can also hold words.
pub type View =
  | shown   // as a browser shows it, with nothing of its tags
  | joined  // the same, and without the marks of Markdown's emphasis
  | prose   // with what the author said inside the tags
  | source  // with all but the tags' names, since a quote prints them

pub type Reading { pub readonly text: Text = "", parts: List<Part> = [] }

// The part begins at `at` in the reading, and at `origin` in the post.
data Part { at: Size, origin: Size, is_verbatim: Bool }

pub type Marked {
  pub readonly text: Str,
  pub readonly tags: List<Tag>,
  is_plain: Bool = false,  // Nothing but `tags` is markup.
}

pub fn Marked.of(text: Str) -> Marked { Marked { text, tags: tags.find(text) } }

// Takes only HTML's tags and comments for markup.
pub fn Marked.of_html(text: Str) -> Marked { Marked { text, tags: tags.find_html(text) } }

// Takes nothing for markup but these tags, which have to be in order.
pub fn Marked.of_plain(text: Str, take given: List<Tag>) -> Marked {
  Marked { text, tags: given, is_plain: true }
}

// Returns the post as it's shown, and in the other views too unless they're the same.
// Then it's read again without its links' addresses and its comments.
pub fn Marked.shown_and(self, others: [View]) -> List<Reading> {
  var readings = @views(others)
  if not @is_plain and asides.masked(@text) is some(masked) {
    readings.append(Marked.of(masked).views(others))
  }

  readings
}

fn Marked.views(self, others: [View]) -> List<Reading> {
  var readings = @shown()
  if not @tags.is_empty() { readings.append(others.map(view => @read(view))) }
  readings
}

// An asterisk between two letters may be emphasis inside a word, or it may part two words.
fn Marked.shown(self) -> List<Reading> {
  shown = @read(:shown)
  if has_mark_inside_word(shown.text) { [shown, @read(:joined)] } else { [shown] }
}

fn has_mark_inside_word(text: Str) -> Bool {
  var rest = text
  while rest.find_in(emphasis_marks.inside_word) is some(at) {
    follows_letter = not unicode.split_suffix_where(rest[..at], unicode.is_letter).1.is_empty()
    rest = rest[at..].trim_start_chars(emphasis_marks.inside_word)
    if follows_letter and rest.decode_char(0) is some((next, _)) and unicode.is_letter(next) {
      return true
    }
  }

  false
}

pub fn Marked.read(self, view: View) -> Reading {
  var reading = Reading {}, at = 0
  for tag in @tags {
    reading.add_between_tags(@text[..tag.start], at, view, not @is_plain)
    reading.add(
      tag.start,
      text: match view {
        :shown | :joined => if tag.separates_words() { " " } else { "" }
        :prose => " {tag.prose(@text)} "
        :source => " {tag.details(@text)} "
      },
      is_verbatim: false,
    )

    at = tag.end
  }

  reading.add_between_tags(@text, at, view, not @is_plain)
  reading
}

// Adds `post[from..]`, which has no tags.
fn Reading.add_between_tags(edit self, post: Str, from: Size, view: View, has_references: Bool) {
  var start = from
  while view == :joined and post[start..].find_in(emphasis_marks.inside_word) is some(distance) {
    @add_decoded(post[..start + distance], start, has_references)
    start += distance + 1
  }

  @add_decoded(post, start, has_references)
}

// Adds `post[from..]`. As in a link, the "&copy" of "&copy=2" isn't a reference.
fn Reading.add_decoded(edit self, post: Str, from: Size, has_references: Bool) {
  var start = from, at = from
  while has_references and post[at..].find('&') is some(distance) {
    at += distance + 1
    (character, size) = html.parse_reference(post[at..], in_attribute: true) else continue
    @add(start, post[start..at - 1], is_verbatim: true)
    @add(at - 1, character, is_verbatim: false)
    at += size
    start = at
  }

  @add(start, post[start..], is_verbatim: true)
}

fn Reading.add(edit self, origin: Size, text: Str, is_verbatim: Bool) {
  if text.is_empty() { return }
  @parts.push(Part { at: @text.size, origin, is_verbatim })
  @text.add(text)
}

// Returns where the post has this byte of the reading, or the tag or reference that gave it.
pub fn Reading.origin(self, at: Size) -> Size {
  require at < @text.size

  part = @parts[@parts.partition_point(each => each.at <= at) - 1]
  if part.is_verbatim { part.origin + at - part.at } else { part.origin }
}
