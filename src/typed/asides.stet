// Masks the comments and the parts of Markdown's links in a post as it was typed. `tags` takes only
// their plainest forms for markup, since "[is](a)" and "[is][a]" may also be words in brackets.
import ../markdown_links
import ./tags

// Returns the post with an asterisk for each byte of those, or none if it has none. Asterisks are
// read both as a break and as nothing, and the words stay where they were.
pub fn masked(post: Str) -> Text? {
  var text = without_comments(post)
  if text.has(']') {
    text = with_asterisks(text, link_parts(text.lower_ascii(), has_whole_pictures: false))
  }

  if text == post { none } else { text }
}

pub fn without_comments(post: Str) -> Text {
  if not post.contains("<!--") { return post }
  comments = tags.find_html(post).filter(tag => tag.kind == :comment)
  with_asterisks(post, comments.map(tag => (tag.start, tag.end)))
}

// Masks the links' parts, and all of each picture.
pub fn without_pictures(post: Str) -> Text {
  with_asterisks(post, link_parts(post.lower_ascii(), has_whole_pictures: true))
}

fn with_asterisks(text: Str, spans: [(Size, Size)]) -> Text {
  var bytes = copy text.bytes
  for (start, end) in spans {
    for at in start..end { bytes[at] = '*' }
  }

  bytes.into_text() else panic("a span has only whole characters")
}

// What a post has in square brackets: the labels that it uses and defines, and its BBCode's names.
type Labels { used: Set<Text> = Set(), defined: Set<Text> = Set(), closed: Set<Text> = Set() }

fn Labels.of(lower: Str) -> Labels {
  var labels = Labels {}
  for part in lower.split('[') {
    (label, some(rest)) = part.cut(']') else continue
    if rest.starts_with(":") { labels.defined.add(label) } else { labels.used.add(label) }
    if part.starts_with("/") and bbcode_name(part) is some(name) { labels.closed.add(name) }
  }

  labels
}

const letters_and_digits = ascii_set_where(c => c.is_letter() or c.is_digit())

// `text` begins right after an opening bracket, here and in `is_bbcode`. Unlike in `tags`, a name
// has no hyphen or asterisk, so "[x-y][z]" may be a link even if the post has "[/x-y]".
fn bbcode_name(text: Str) -> Str? {
  rest = text.trim_prefix("/")
  size = rest.bytes.skip(0, letters_and_digits)
  if size > 0 and (try rest.get(size)) is ']' | '=' | ':' { rest[..size] } else { none }
}

fn Labels.is_bbcode(self, text: Str) -> Bool {
  text.starts_with("*]") or (bbcode_name(text) is some(name) and @closed.has(name))
}

// Returns where the post has its links' brackets, addresses, labels and definitions. It takes all
// that CommonMark might, which is safe because the post is also read with none of them masked.
fn link_parts(lower: Str, has_whole_pictures: Bool) -> List<(Size, Size)> {
  labels = Labels.of(lower)
  var spans = List<(Size, Size)>(), open = List<Size>(), at = 0
  while at < lower.size {
    byte = lower[at]
    at += if byte == '\\' { 2 } else { 1 }
    if byte == '[' { open.push(at - 1) }
    if byte != ']' { continue }

    start = open.pop() else continue
    if labels.is_bbcode(lower[start + 1..]) { continue }
    target = markdown_links.size_of_target(lower[at..])
    if (target else labels.size_of_reference(lower, start, at)) is some(size) {
      if has_whole_pictures and lower[..start].ends_with("!") {
        // It replaces the spans inside it, or nested pictures would take quadratic time.
        while spans.last() is some((inner, _)) and inner > start { _ = spans.pop() }
        spans.push((start - 1, at + size))
      } else {
        spans.extend([(start, start + 1), (at - 1, at + size)])
      }

      at += size
    } else if labels.size_of_definition(lower, start, at) is some(size) {
      spans.push((start, at + size))
      at += size
    }
  }

  spans
}

// Returns the size of the "[label]" that follows the brackets at `start..end`, if one does.
fn Labels.size_of_reference(self, lower: Str, start: Size, end: Size) -> Size? {
  label = try label_at(lower, end)
  size = label.size + 2
  if @is_bbcode(lower[end + 1..])
      or markdown_links.size_of_target(lower[end + size..]) is not none {
    return none
  }

  // As in "a[i][j]".
  is_index = start > 0
    and letters_and_digits.has(lower[start - 1])
    and label_at(lower, start) is some(words)
    and not words.has(' ')

  if is_index and not @defined.has(label) { none } else { size }
}

// The same for the ": address" of a definition. The post's lines may have been joined by now.
fn Labels.size_of_definition(self, lower: Str, start: Size, end: Size) -> Size? {
  if start > 0 and not lower[start - 1].is_space() { return none }
  if not @used.has(try label_at(lower, start)) { return none }
  markdown_links.size_of_definition(lower[end..])
}

// Returns what's in the brackets that open at `start`, if they do and no others are inside.
fn label_at(text: Str, start: Size) -> Str? {
  rest = try text[start..].strip_prefix("[")
  size = try rest.find_in(ascii_set("[]"))
  if rest[size] == ']' { rest[..size] } else { none }
}
