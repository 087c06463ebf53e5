// Finds numbers, such as a phone's or a card's, however their digits are grouped.
import unicode

// `start` is the offset of the first digit in the text. `digits` are in ASCII, whatever the script.
pub data Number { start: Size, digits: Text }

pub fn find(text: Str) -> List<Number> {
  var found = List<Number>(), is_in_number = false
  for (at, c) in unicode.char_indices(text) {
    if unicode.digit_value(c) is some(digit) {
      if not is_in_number { found.push(Number { start: at, digits: "" }) }
      found[found.size - 1].digits.add_int(digit)
      is_in_number = true
    } else if is_in_number {
      is_in_number = joins_digits(c)
    }
  }

  found
}

// A space, a hyphen, a dot, a slash or a round bracket, in any of its forms, or a mark of Markdown.
fn joins_digits(c: Char) -> Bool {
  c is '.' | '/' | '(' | ')' | '．' | '\u{ff0f}' | '（' | '）' | '−'
    or c is '*' | '_' | '~' | '`' | '\\'
    or c.is_space()
    or unicode.category(c) is :space_separator | :dash_punctuation
    or unicode.is_default_ignorable(c)
}
