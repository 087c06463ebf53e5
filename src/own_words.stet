// Separates what an author wrote from what they quoted. An export often has no text for a deleted
// post, and then the marks around a quote of it are all that there is to go by.
import unicode

const gap = "…"

// Returns the text on one line, without its block quotes. One in the middle leaves an ellipsis.
pub fn of(text: Str) -> Text {
  var kept = "", is_quoting = false, has_gap = false
  for line in without_quote_tags(text).replace("\r\n", "\n").split_in(ascii_set("\r\n")) {
    parts = unicode.words(line)

    // As in Markdown, a quote runs on to the next blank line.
    is_quoting = not parts.is_empty() and (is_quoting or starts_quote(unicode.trim(line)))
    if is_quoting or line == gap {
      has_gap = true
      continue
    }

    for part in parts {
      if not kept.is_empty() {
        kept.add(if has_gap { " {gap} " } else { " " })
      }

      kept.add(part)
      has_gap = false
    }
  }

  kept
}

// A quote may be an item of a list, and some platforms export its mark escaped.
fn starts_quote(line: Str) -> Bool {
  rest = line.trim_start_chars(ascii_set(" \t-*+.)0123456789"))
  rest.starts_with(">") or rest.starts_with("&gt;")
}

const opening_tags: [Str] = ["[quote]", "[quote=", "[quote ", "[quote:", "<blockquote"]
const closing_tags: [Str] = ["[/quote]", "</blockquote>"]

// Replaces each BBCode or HTML quote with a line that has only the gap. If an opening or a closing
// tag is missing, the quote is taken to reach that end of the text.
fn without_quote_tags(text: Str) -> Text {
  lower = text.lower_ascii()
  var kept = "", depth = 0, kept_from = 0
  for at, byte in lower.bytes {
    if byte is not '[' | '<' { continue }
    if opening_tags.any(tag => lower[at..].starts_with(tag)) {
      if depth == 0 { kept.add("{text[kept_from..at]}\n{gap}\n") }
      depth += 1
    } else if closing_tags.first_where(tag => lower[at..].starts_with(tag)) is some(tag) {
      if depth == 0 { kept.clear() } else { depth -= 1 }
      kept_from = at + tag.size
    }
  }

  if depth == 0 { kept.add(text[kept_from..]) }
  kept
}
