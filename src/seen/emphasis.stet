// Pairs the marks of emphasis and of struck text in a paragraph, by CommonMark's rules.
import unicode
import ./pieces { Element, Piece }

// A run of asterisks, underscores or tildes.
pub type Run { marks: Str, can_open: Bool, can_close: Bool }

type Neighbor = space | punctuation | other

pub fn Run.new(before: Str, marks: Str, after: Str) -> Run {
  previous = neighbor(before.last_bytes(4).char_list().last())
  next = neighbor(after.decode_char(0)?.0)
  begins_words = next == :other or (next == :punctuation and previous != :other)
  ends_words = previous == :other or (previous == :punctuation and next != :other)
  (can_open, can_close) = match marks[0] {
    '*' => (begins_words, ends_words)
    '_' => (begins_words and previous != :other, ends_words and next != :other)
    else => (marks == "~~" and next != :space, marks == "~~" and previous != :space)
  }

  Run { marks, can_open, can_close }
}

fn neighbor(character: Char?) -> Neighbor {
  c = character else return :space
  if c.is_space() {
    :space
  } else if unicode.is_punctuation_or_symbol(c) {
    :punctuation
  } else {
    :other
  }
}

// The second rule keeps the asterisk in "**2*3**".
fn Run.closes(self, opening: Run) -> Bool {
  is_in_word = @can_open or opening.can_close
  is_uneven = (@marks.size + opening.marks.size) % 3 == 0 and @marks.size % 3 != 0
  @marks[0] == opening.marks[0] and not (is_in_word and is_uneven)
}

// The run is the piece at `piece`, and `unpaired` of its marks are still shown.
data Opener { run: Run, piece: Size, unpaired: Size }

pub type Emphasis {
  openers: List<Opener> = [],

  // For each kind of run, the piece before which it closes nothing. No search is made twice.
  searched: Map<(u8, Int, Bool), Size> = Map(),
}

pub fn Emphasis.new() -> Emphasis { Emphasis {} }

// Adds the run to the pieces, and takes the marks that it pairs with out of them.
pub fn Emphasis.add(edit self, run: Run, edit pieces: List<Piece>) {
  from run

  var unpaired = run.marks.size
  while run.can_close and unpaired > 0 and @find_opener(run, pieces.size) is some(at) {
    edit opener = @openers[at]
    paired = min(unpaired, opener.unpaired)
    unpaired -= paired
    opener.unpaired -= paired
    if run.marks == "~~" {
      pieces[opener.piece] = :start(Element { name: "~~", role: :struck })
      pieces.push(:end("~~"))
    } else {
      pieces[opener.piece] = shown(opener.run.marks[..opener.unpaired])
    }

    @openers.truncate(if opener.unpaired == 0 { at } else { at + 1 })
  }

  if run.can_open and unpaired > 0 { @openers.push(Opener { run, piece: pieces.size, unpaired }) }
  pieces.push(shown(run.marks[..unpaired]))
}

fn shown(marks: Str) -> Piece {
  if marks.is_empty() { :unseen } else { :text(marks) }
}

fn Emphasis.find_opener(edit self, run: Run, piece_count: Size) -> Size? {
  kind = (run.marks[0], run.marks.size % 3, run.can_open)
  first_piece = @searched.get(kind) else 0
  for at, opener in reverse @openers {
    if opener.piece < first_piece { break }
    if run.closes(opener.run) { return at }
  }

  @searched[kind] = piece_count
  none
}
