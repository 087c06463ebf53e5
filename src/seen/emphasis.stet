// Pairs the marks of emphasis and of struck text in a paragraph, by CommonMark's rules.
import unicode
import ./pieces { Element, Piece }

// Asterisks, underscores or tildes in a row.
pub type Delimiter { marks: Str, can_open: Bool, can_close: Bool }

type Neighbor = space | punctuation | other

pub fn Delimiter.new(before: Str, marks: Str, after: Str) -> Delimiter {
  previous = neighbor(before.last_bytes(4).char_list().last())
  next = neighbor(after.decode_char(0)?.0)
  begins_words = next == :other or (next == :punctuation and previous != :other)
  ends_words = previous == :other or (previous == :punctuation and next != :other)
  (can_open, can_close) = match marks[0] {
    '*' => (begins_words, ends_words)
    '_' => (begins_words and previous != :other, ends_words and next != :other)
    else => (marks == "~~" and next != :space, marks == "~~" and previous != :space)
  }

  Delimiter { marks, can_open, can_close }
}

fn neighbor(character: Char?) -> Neighbor {
  c = character else return :space
  if c.is_space() {
    :space
  } else if unicode.is_punctuation_or_symbol(c) {
    :punctuation
  } else {
    :other
  }
}

// The second rule keeps the asterisk in "**2*3**".
fn Delimiter.closes(self, opening: Delimiter) -> Bool {
  is_in_word = @can_open or opening.can_close
  is_uneven = (@marks.size + opening.marks.size) % 3 == 0 and @marks.size % 3 != 0
  @marks[0] == opening.marks[0] and not (is_in_word and is_uneven)
}

// The delimiter is the piece at `piece`, and `unpaired` of its marks are still shown.
data Opener { delimiter: Delimiter, piece: Size, unpaired: Size }

pub type Emphasis {
  openers: List<Opener> = [],

  // For each kind of delimiter, the piece before which it closes nothing. No search is made twice.
  searched: Map<(u8, Int, Bool), Size> = Map(),
}

pub fn Emphasis.new() -> Emphasis { Emphasis {} }

// Adds the delimiter to the pieces, and takes the marks that it pairs with out of them.
pub fn Emphasis.add(edit self, delimiter: Delimiter, edit pieces: List<Piece>) {
  from delimiter

  var unpaired = delimiter.marks.size
  while delimiter.can_close and unpaired > 0 and @find_opener(delimiter, pieces.size) is some(at) {
    edit opener = @openers[at]
    paired = min(unpaired, opener.unpaired)
    unpaired -= paired
    opener.unpaired -= paired
    if delimiter.marks == "~~" {
      pieces[opener.piece] = :start(Element { name: "~~", role: :struck })
      pieces.push(:end("~~"))
    } else {
      pieces[opener.piece] = shown(opener.delimiter.marks[..opener.unpaired])
    }

    @openers.truncate(if opener.unpaired == 0 { at } else { at + 1 })
  }

  if delimiter.can_open and unpaired > 0 {
    @openers.push(Opener { delimiter, piece: pieces.size, unpaired })
  }

  pieces.push(shown(delimiter.marks[..unpaired]))
}

fn shown(marks: Str) -> Piece {
  if marks.is_empty() { :unseen } else { :text(marks) }
}

fn Emphasis.find_opener(edit self, delimiter: Delimiter, piece_count: Size) -> Size? {
  kind = (delimiter.marks[0], delimiter.marks.size % 3, delimiter.can_open)
  first_piece = @searched.get(kind) else 0
  for at, opener in reverse @openers {
    if opener.piece < first_piece { break }
    if delimiter.closes(opener.delimiter) { return at }
  }

  @searched[kind] = piece_count
  none
}
