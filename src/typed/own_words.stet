// Separates what an author wrote from what they quoted. An export often has no text for a deleted
// post, and then the marks around a quote of it are all that there is to go by.
import unicode
import ./readings { Marked }
import ./tags

// A quote in tags leaves a seam where it was. That's no new line, since a blank one would end a
// Markdown quote around it. A closing tag that was never opened leaves `restart` between two seams.
const seam = "\r"
const restart = "\u{c}"

const line_ends = ascii_set("\r\n")

// Returns the text on one line, without its block quotes. One in the middle leaves an ellipsis.
pub fn of(text: Str, ellipsis: Str = " … ") -> Text {
  var kept = "", is_quoting = false, has_gap = false
  typed = text.replace("\r\n", "\n").replace(seam, "\n").replace(restart, " ")
  for line in without_quoted_paragraphs(without_quote_tags(typed)).split('\n') {
    // As in Markdown, a quote runs on to the next blank line.
    if unicode.trim(line).is_empty() and not line.contains(seam) { is_quoting = false }

    for at, piece in line.split_text(seam) {
      if piece == restart { kept.clear() }
      is_quoting = is_quoting or starts_quote(piece)
      has_gap = has_gap or is_quoting or at > 0
      if is_quoting { continue }

      for part in unicode.words(piece) {
        if not kept.is_empty() {
          kept.add(if has_gap { ellipsis } else { " " })
        }

        kept.add(part)
        has_gap = false
      }
    }
  }

  kept
}

// Returns the text without the > of any ">!". Where the language isn't known, that may begin a
// spoiler of the author's and not a block quote.
pub fn with_spoilers_opened(text: Str) -> Text {
  shown = Marked.of(text).read(:shown)
  var opened = "", from = 0
  for at in shown.text.bytes.find_all_bytes(">!") {
    opened.add(text[from..shown.origin(at)])
    from = shown.origin(at + 1)

    // One that begins a line ends any block quote above it.
    before = shown.text[..at].trim_end_chars(ascii_set(" \t*_"))
    if before.last_bytes(1) is "\n" | "\r" { opened.add("\n\n") }
  }

  opened + text[from..]
}

// Returns whether a reader would see a quote's mark at the start of this line or paragraph. The
// mark may be escaped.
pub fn starts_quote(text: Str) -> Bool {
  if not text.has('>') and not text.has('&') and not text.contains("＞") { return false }
  post = Marked.of(text)
  shown = post.read(:shown)
  rest = after_lead(shown.text).trim_prefix("\\")
  if not rest.starts_with(">") and not rest.starts_with("＞") { return false }

  // In code it's a prompt, and a tag that breaks the line begins another.
  mark = shown.origin(shown.text.size - rest.size)
  not post.tags.any(tag => tag.start < mark and (tag.separates_words() or tag.name == "code"))
}

// A quote may be emphasized, or an item of a list. Other digits and signs before a > make it a sign
// too, as in "100 > 99" and "->".
fn after_lead(line: Str) -> Str {
  var rest = line
  loop {
    rest = unicode.split_prefix_where(rest, c => c is '*' | '_' or is_blank(c)).1
    rest = after_loose_list_mark(rest) else return rest
  }
}

// To miss a block quote is worse than to find one too many, so this takes more than Markdown's own
// `after_strict_list_mark`: a number of any length with no space after its mark, and any blank
// after a bullet. `after_lead` has already skipped a bullet that's an asterisk.
fn after_loose_list_mark(line: Str) -> Str? {
  (number, rest) = unicode.split_prefix_where(line, c => c is '0'..='9')
  is_marker = match try rest.get(0) {
    '.' | ')' => not number.is_empty()
    '-' | '+' => number.is_empty() and unicode.split_prefix_where(rest[1..], is_blank).0.size > 0
    else => false
  }

  if is_marker { rest[1..] } else { none }
}

fn is_blank(c: Char) -> Bool { c.is_space() or unicode.is_default_ignorable(c) }

// Replaces each paragraph of HTML that begins with the mark with a seam. A quote may also begin
// after any other tag that breaks the line, and runs on to the end of its paragraph.
fn without_quoted_paragraphs(text: Str) -> Text {
  breaks = tags.find(text).filter(tag => tag.separates_words())
  var kept = "", kept_from = 0, is_quoting = false
  for at, tag in breaks {
    is_paragraph = tag.name is "p" | "div"
    if is_quoting and not is_paragraph { continue }
    is_closing = text[tag.start + 1] == '/'
    edge = if is_closing { tag.end } else { tag.start }
    if is_quoting {
      kept.add(in_place_of(text[kept_from..edge]))
      kept_from = edge
    }

    // Unless this opens a paragraph, a mark on a later line is Markdown's.
    var rest = text[tag.end..(breaks.get(at + 1)?.start else text.size)]
    if is_closing or not is_paragraph { rest = rest.cut_in(line_ends).0 }

    // In code, an item or a table's cell, the mark is a prompt or a sign.
    is_sign = not is_closing and tag.name is "pre" | "li" | "*" | "td" | "th"
    is_quoting = not is_sign and starts_quote(rest)
    if is_quoting {
      kept.add(text[kept_from..edge])
      kept_from = edge
    }
  }

  kept.add(if is_quoting { in_place_of(text[kept_from..]) } else { text[kept_from..] })
  kept
}

fn in_place_of(paragraph: Str) -> Text {
  if paragraph.contains(restart) { seam + restart + seam } else { seam }
}

// Replaces each BBCode or HTML quote with a seam. If an opening or a closing tag is missing, the
// quote is taken to reach that end of the text.
fn without_quote_tags(text: Str) -> Text {
  lower = text.lower_ascii()
  var kept = "", depth = 0, kept_from = 0
  for at, byte in lower.bytes {
    if byte is not '[' | '<' { continue }
    if begins_with_opening_tag(lower[at..]) {
      if depth == 0 { kept.add(text[kept_from..at] + seam) }
      depth += 1
    } else if size_of_closing_tag(lower[at..]) is some(size) {
      // What came before stays for now, since it may begin a marked quote that goes on.
      if depth == 0 { kept.add(text[kept_from..at] + seam + restart + seam) } else { depth -= 1 }
      kept_from = at + size
    }
  }

  if depth == 0 { kept.add(text[kept_from..]) }
  kept
}

// `lower` begins with a bracket of either kind, here and in `size_of_closing_tag`.
pub fn begins_with_opening_tag(lower: Str) -> Bool {
  rest = lower[1..].strip_prefix("quote") else return lower[1..].starts_with("blockquote")
  rest.get(0) is some(next) and (next is ']' | '>' | '=' | ':' or next.is_space())
}

// The name may have a suffix, as in phpBB's [/quote:1x2y], and space before the bracket.
pub fn size_of_closing_tag(lower: Str) -> Size? {
  rest = try (lower[1..].strip_prefix("/quote") else lower[1..].strip_prefix("/blockquote"))
  bracket = if lower[0] == '[' { "]" } else { ">" }
  after = try rest[tags.end_of_suffix(rest, 0)..].trim_start().strip_prefix(bracket)
  lower.size - after.size
}
