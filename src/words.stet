// Splits text into words, so that two texts can be compared whatever their case, accents, spacing
// and punctuation.
import text_search
import unicode
import xxh

// `start` and `end` are byte offsets in the text, and `key` is a hash of the word's plain spelling.
pub data Word { start: Size, end: Size, key: u64 }

type Role = letter | whole_word | mark | separator

pub fn split(text: Str) -> List<Word> {
  var spans = List<(Size, Size)>(), previous = Role.separator
  for (at, c) in unicode.char_indices(text) {
    role = role_of(c)
    end = at + c.utf8_size()
    match (previous, role) {
      (_, :separator) | (:separator, :mark) => {}
      (_, :mark) | (:letter, :letter) => spans[spans.size - 1].1 = end
      (_, :letter | :whole_word) => spans.push((at, end))
    }

    if role != :mark { previous = role }
  }

  spans.map(((start, end)) => Word { start, end, key: key_of(text[start..end]) })
}

// Reads these neighboring words of `text` as one.
pub fn join(text: Str, parts: [Word]) -> Word {
  if parts.size == 1 { return parts[0] }
  spelling = parts.map(part => text[part.start..part.end]).join("")
  Word { start: parts[0].start, end: parts[parts.size - 1].end, key: key_of(spelling) }
}

pub fn is_in_word(c: Char) -> Bool { role_of(c) is :letter | :mark }
pub fn stands_alone(c: Char) -> Bool { role_of(c) == :whole_word }

// An emoji is a word, and so is each letter of a script that's written without spaces.
fn role_of(c: Char) -> Role {
  if c is 'a'..='z' | 'A'..='Z' | '0'..='9' { return :letter }
  if Int(c) < 128 { return :separator }
  if c == '\u{2bc}' { return :separator }  // Unicode counts this apostrophe as a letter.
  if unicode.is_default_ignorable(c) { return :mark }
  match unicode.category(c) {
    :nonspacing_mark | :spacing_mark | :enclosing_mark => :mark
    :other_symbol => :whole_word
    _ if unicode.script(c) is :han | :hiragana | :katakana | :thai | :lao | :khmer | :myanmar =>
      :whole_word
    _ if unicode.is_letter(c) or unicode.is_digit(c) => :letter
    else => :separator
  }
}

fn key_of(word: Str) -> u64 {
  if word.is_ascii() { return xxh.xxh64(word.lower_ascii()) }
  var shown = ""
  for c in unicode.nfkc(word).chars {
    if not unicode.is_default_ignorable(c) { shown.push_char(c) }
  }

  xxh.xxh64(text_search.fold(shown))
}
