// Finds where Markdown's blocks begin and end. Lines end with a line feed here.
import unicode
import ./outline
import ./own_words
import ./tags

const spaces = ascii_set(" \t")

pub fn first_line(text: Str) -> Str { text.cut('\n').0 }

// Returns the size of the paragraph that `text` begins with. No inline mark pairs with one outside
// it, so a stray backtick can't turn a block quote or a spoiler further down into code.
pub fn size_of_paragraph(text: Str) -> Size {
  var size = first_line(text).size
  if is_blank(text[..size]) { return size }
  while size < text.size {
    next = first_line(text[size + 1..])
    if ends_paragraph(next) { break }
    size += 1 + next.size
  }

  size
}

fn ends_paragraph(line: Str) -> Bool {
  is_blank(line)
    or own_words.starts_quote(line)
    or opening_fence(line) is not none
    or begins_html_block(line.trim_start_chars(spaces))
}

fn is_blank(line: Str) -> Bool { unicode.trim(line).is_empty() }

fn begins_html_block(line: Str) -> Bool {
  name = tags.html_name(line) else return line.starts_with("<!--")
  outline.breaks_line(name) or name is "script" | "style"
}

// Returns the size of the code block that `text` begins with, if it does. One that's never closed
// runs to the end.
pub fn size_of_code(text: Str) -> Size? {
  line = first_line(text)
  fence = try opening_fence(line)
  var size = line.size
  while size < text.size {
    next = first_line(text[size + 1..])
    size += 1 + next.size

    // A fence that's indented much further is a part of the code.
    is_fence = next.trim_chars(spaces).bytes.all(c => c == fence[0]) and next.contains(fence)
    if is_fence and column_of(fence, next) < column_of(fence, line) + 4 { break }
  }

  size
}

fn opening_fence(line: Str) -> Str? {
  rest = line.trim_start_chars(spaces)
  fence = first_run(rest)
  is_fence =
    fence.starts_with("~~~") or (fence.starts_with("```") and not rest[fence.size..].has('`'))
  if is_fence { fence } else { none }
}

fn column_of(fence: Str, line: Str) -> Size { line.cut_text(fence).0.replace("\t", "    ").size }

// Returns the first character of `text`, and the copies of it that follow.
pub fn first_run(text: Str) -> Str {
  (first, _) = text.decode_char(0) else return ""
  unicode.split_prefix_where(text, c => c == first).0
}
