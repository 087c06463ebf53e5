// Finds the runs of words in a text. Punctuation with no space around it may part two words, or be
// inside one that others spell without it, as in "don't" and "e-mail", so a text has several
// readings.
import splitmix
import ./words { Word }

// How many words in a row count as a repeat. Unrelated discussions share short phrases by chance.
pub const in_discussion = 4
pub const anywhere = 8

// `size` words at `start..end` in the text. `is_whole` says that they're all of it.
pub data Run { start: Size, end: Size, size: Int, key: u64, is_whole: Bool }

// What's between two parts of the text. A word that's read across one of these is also read across
// those before it here, so "ex-wife's" is "ex wife s", "ex wifes" or "exwifes".
type Joint = nothing | apostrophe | markdown | dot | hyphen | space

// A word in some reading. The part at `next` follows it. `inner` is the rank of the highest joint
// inside it, and `outer` that of the lower one at its ends.
data Choice { word: Word, next: Size, inner: Int, outer: Int }

pub type Runs {
  pub readonly parts: List<Word>,  // the words, with every mark read as a break

  // The words that begin with part n are `choices[first_choice[n]..first_choice[n + 1]]`.
  choices: List<Choice>,
  first_choice: List<Size>,
}

pub fn Runs.of(text: Str) -> Runs {
  parts = words.split(text)
  joints = List.filled_by(parts.size + 1, at => {
    if 0 < at < parts.size { rank_of(text[parts[at - 1].end..parts[at].start]) } else { space }
  })

  var choices = List<Choice>(), first_choice: List<Size> = [0]
  for first in 0..parts.size {
    var inner = Int(Joint.nothing)
    for next in first + 1..=parts.size {
      outer = min(joints[first], joints[next])
      if inner < outer {
        choices.push(Choice { word: words.join(text, parts[first..next]), next, inner, outer })
      }

      if joints[next] >= joints[first] { break }
      inner = max(inner, joints[next])
    }

    first_choice.push(choices.size)
  }

  Runs { parts, choices, first_choice }
}

const space = Int(Joint.space)

fn rank_of(between: Str) -> Int {
  if between.is_empty() { return space }
  var rank = 0
  for c in between.chars { rank = max(rank, Int(joint_of(c))) }
  rank
}

table joint_of(c: Char) -> Joint {
  '\'' or '’' or '‘' or '´' or '\u{2bc}'  => :apostrophe
  '*' or '_' or '~' or '`' or '|' or '\\' => :markdown
  '.'                                     => :dot
  '-' or '\u{2010}' or '\u{2011}'         => :hyphen
  else                                    => :space
}

// Visits each run of at most `max_size` words that begins with the part at `first`.
pub fn Runs.each_from(self, first: Size, max_size: Int, visit: fn(Run)) {
  start = @parts[first].start
  empty = Run { start, end: start, size: 0, key: 0, is_whole: false }
  @extend(empty, first, Int(Joint.nothing), space, max_size, visit)
}

// Each word of a short run is read in its own way. A long run would have thousands of such
// readings, so it drops the same marks in all of its words.
fn Runs.extend(self, run: Run, at: Size, inner: Int, outer: Int, max_size: Int, visit: fn(Run)) {
  for choice in @choices[@first_choice[at]..@first_choice[at + 1]] {
    (dropped, kept) = (max(inner, choice.inner), min(outer, choice.outer))
    if run.size >= in_discussion and dropped >= kept { continue }

    is_last = choice.next == @parts.size
    longer = Run {
      start: run.start,
      end: choice.word.end,
      size: run.size + 1,
      key: next_key(run.key, choice.word),
      is_whole: is_last and run.start == @parts[0].start,
    }

    visit(longer)
    if not is_last and longer.size < max_size {
      @extend(longer, choice.next, dropped, kept, max_size, visit)
    }
  }
}

// Returns the key that a run of these words has.
pub fn key_of(phrase: [Word]) -> u64 {
  var key: u64 = 0
  for word in phrase { key = next_key(key, word) }
  key
}

fn next_key(key: u64, word: Word) -> u64 { splitmix.mix(key ^ word.key) }
