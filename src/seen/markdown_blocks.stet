// Finds where Markdown's blocks begin and end. Lines end with a line feed here.
import unicode
import ../typed/own_words
import ../typed/tags
import ./outline

const spaces = ascii_set(" \t")
const digits = ascii_set("0123456789")

pub fn first_line(text: Str) -> Str { text.cut('\n').0 }

// Returns the size of the paragraph that `text` begins with. No inline mark pairs with one outside
// it, so a stray backtick can't turn a block quote or a spoiler further down into code.
pub fn size_of_paragraph(text: Str, has_list: Bool) -> Size {
  var size = first_line(text).size
  if is_blank(text[..size]) { return size }
  while size < text.size {
    next = first_line(text[size + 1..])
    if ends_paragraph(next, has_list) { break }
    size += 1 + next.size
  }

  size
}

fn ends_paragraph(line: Str, has_list: Bool) -> Bool {
  is_blank(line)
    or own_words.starts_quote(line)
    or opening_fence(line) is not none
    or heading(line) is not none
    or is_rule(line, is_below_text: true)
    or interrupts_with_item(line, has_list)
    or begins_html_block(line.trim_start_chars(spaces))
}

fn is_blank(line: Str) -> Bool { unicode.trim(line).is_empty() }

// A sentence may wrap just before a year, so only 1 begins a numbered list in a paragraph.
fn interrupts_with_item(line: Str, has_list: Bool) -> Bool {
  item = line.trim_start_chars(spaces)
  after_strict_list_mark(item) is not none
    and (has_list or item[..item.bytes.skip(0, digits)] is "" | "1")
}

// Returns the size of the bullets and numbers that begin the line.
pub fn size_of_list_marks(line: Str) -> Size {
  var rest = line
  while after_strict_list_mark(rest.trim_start_chars(spaces)) is some(after) { rest = after }
  line.size - rest.size
}

// A mark that's found here is dropped from the quote, so it has to be one by CommonMark's rules.
// `own_words` has a looser test, for what may come before a block quote's mark.
fn after_strict_list_mark(text: Str) -> Str? {
  size = text.bytes.skip(0, digits)
  mark = try text.get(size)
  is_mark = if size == 0 { mark is '-' | '+' | '*' } else { size <= 9 and mark is '.' | ')' }
  if is_mark and ends_mark(text[size + 1..]) { text[size + 1..] } else { none }
}

fn ends_mark(rest: Str) -> Bool { rest.is_empty() or spaces.has(rest[0]) }

// If the line is a heading, returns where its words begin and end.
pub fn heading(line: Str) -> (Size, Size)? {
  marks = leading_marks(line.trim_start_chars(spaces))
  start = line.bytes.skip(0, spaces) + marks.size
  if not marks.starts_with("#") or marks.size > 6 or not ends_mark(line[start..]) { return none }

  // It may end with marks too, but "C#" doesn't.
  words = line[start..].trim_end_chars(spaces).trim_end_chars("#")
  is_closed = words.last_bytes(1) is " " | "\t"
  (start, if is_closed { start + words.size } else { line.size })
}

// Returns whether the line is drawn across the page, or makes a heading of the text above it.
pub fn is_rule(line: Str, is_below_text: Bool) -> Bool {
  marks = line.trim_chars(spaces)
  mark = marks.get(0) else return false
  (is_below_text and mark is '=' | '-' and leading_marks(marks) == marks)
    or (mark is '-' | '*' | '_'
      and marks.bytes.count(c => c == mark) >= 3
      and marks.bytes.all(c => c == mark or spaces.has(c)))
}

fn begins_html_block(line: Str) -> Bool {
  name = tags.html_name(line) else return line.starts_with("<!--")
  outline.breaks_line(name) or name is "script" | "style"
}

// Returns the size of the code block that `text` begins with, if it does, after `lead` bytes of a
// list's marks. One that's never closed runs to the end.
pub fn size_of_code(text: Str, lead: Size) -> Size? {
  line = first_line(text)
  fence = try opening_fence(line[lead..])
  var size = line.size
  while size < text.size {
    next = first_line(text[size + 1..])
    size += 1 + next.size

    // A fence that's indented much further is a part of the code.
    if closes(fence, next) and column_of(fence, next) < column_of(fence, line) + 4 { break }
  }

  size
}

// The same for a code block in a block quote, which ends at the first line that has no mark.
pub fn size_of_quoted_code(text: Str) -> Size? {
  line = first_line(text)
  fence = try opening_fence(try after_quote_marks(line))
  var size = line.size
  while size < text.size {
    next = first_line(text[size + 1..])
    code = after_quote_marks(next) else break
    size += 1 + next.size
    if closes(fence, code) { break }
  }

  size
}

// Takes the marks of block quotes from the start of each line.
pub fn without_quote_marks(post: Str) -> Text {
  post.split('\n').map(line => copy (after_quote_marks(line) else line)).join("\n")
}

fn after_quote_marks(line: Str) -> Str? {
  var rest = try after_quote_mark(line)
  loop { rest = after_quote_mark(rest) else return rest }
}

fn after_quote_mark(line: Str) -> Str? {
  marked = line.trim_start_chars(spaces)
  rest = try (marked.strip_prefix(">") else marked.strip_prefix("&gt;"))
  if rest.starts_with("!") { none } else { rest }
}

fn closes(fence: Str, line: Str) -> Bool {
  line.trim_chars(spaces).bytes.all(c => c == fence[0]) and line.contains(fence)
}

fn opening_fence(line: Str) -> Str? {
  rest = line.trim_start_chars(spaces)
  fence = leading_marks(rest)
  is_fence =
    fence.starts_with("~~~") or (fence.starts_with("```") and not rest[fence.size..].has('`'))
  if is_fence { fence } else { none }
}

fn column_of(fence: Str, line: Str) -> Size { line.cut_text(fence).0.replace("\t", "    ").size }

// Returns the first character of `text`, and the copies of it that follow.
pub fn leading_marks(text: Str) -> Str {
  (first, _) = text.decode_char(0) else return ""
  unicode.split_prefix_where(text, c => c == first).0
}
