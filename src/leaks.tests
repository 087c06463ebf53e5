// Draws the ways that two posts can write the same thing. However they do, a quote has to stop
// before what was removed, and must not stop for anything else.
import ./excerpt
import ./removed_text { RemovedText }

fn quote(text: Str, removed: Str, answers_removed_post: Bool = false) -> Text? {
  var known = RemovedText.new()
  known.add("d", removed)
  excerpt.of(text, "d", known, answers_removed_post)
}

table Wrapper | before: Str                                | after: Str {
  bare        | ""                                         | ""
  bold        | "<b>"                                      | "</b>"
  unclosed    | "<EM>"                                     | ""
  styled      | `<span class="one two three four" id='>'>` | "</span>"
  custom      | "<x-y>"                                    | "</x-y>"
  commented   | "<!-- c -->"                               | ""
  bb_bold     | "[b]"                                      | "[/b]"
  bb_font     | "[FONT=Times New Roman]"                   | "[/FONT]"
  bb_numbered | "[i:1x2]"                                  | "[/i:1x2]"
  bb_custom   | "[blur]"                                   | "[/blur]"
  linked      | "["                                        | "](/t/1)"
}

fn Wrapper.around(self, text: Str) -> Text { "{@before}{text}{@after}" }

table Space   | written: Str {
  plain       | " "
  unbreakable | "&nbsp;"
  line_break  | "<br/>"
  paragraph   | "</p><p>"
  item        | "[*]"
}

type Spelling = plain | decimal | hex | split_by_tags

// Respells the last character, so that the change is inside a word.
fn Spelling.of(self, text: Str) -> Text {
  head = text[..text.size - 1]
  code = Int(text[text.size - 1])
  match self {
    :plain => text
    :decimal => "{head}&#{code};"
    :hex => "{head}&#x{code.hex(2)};"
    :split_by_tags => "{head}<u>{text[head.size..]}</u>"
  }
}

data Markup { space: Space, wrapper: Wrapper, spelling: Spelling }

fn marked_up(phrase: Str, markup: [Markup]) -> Text {
  var text = ""
  for at, word in phrase.words().list() {
    if at > 0 { text.add(markup[at].space.written) }
    text.add(markup[at].wrapper.around(markup[at].spelling.of(word)))
  }

  text
}

test "removed words stay out of a quote, however either post is marked up" (
  theirs: [Markup; 4],
  mine: [Markup; 4],
) {
  phrase = each("Bo is a thief", "Go away")
  removed = marked_up(phrase, theirs)
  expect quote("Saying {marked_up(phrase, mine)} is rude", removed) == "Saying…"
  expect quote(marked_up(phrase, mine), removed) is none
}

test "markup that two posts share isn't a repeat" (markup: [Markup; 4]) {
  text = marked_up("We like green tea", markup)
  expect quote(text, marked_up(each("Bo is a thief", "b", "p"), markup)) == quote(text, "")
  if text.size <= 120 { expect quote(text, "") == text }
}

test "a quotation mark is one however it's written" {
  mark = each("&quot;", "&QUOT;", "&#34;", "&#x22;", "&ldquo;", "&#8222;", "&laquo;")
  expect quote("Calling him {mark}a fool", "", answers_removed_post: true) == "Calling him…"
}
