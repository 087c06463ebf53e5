// Draws the ways that two posts can write the same thing. However they do, a quote has to stop
// before what was removed, and must not stop for anything else.
import ./posts { Language }
import ./samples { quote }
import ./typed/own_words

table Wrapper | before: Str                                | after: Str {
  bare        | ""                                         | ""
  bold        | "<b>"                                      | "</b>"
  unclosed    | "<EM>"                                     | ""
  styled      | `<span class="one two three four" id='>'>` | "</span>"
  custom      | "<x-y>"                                    | "</x-y>"
  commented   | "<!-- c -->"                               | ""
  bb_bold     | "[b]"                                      | "[/b]"
  bb_font     | "[FONT=Times New Roman]"                   | "[/FONT]"
  bb_numbered | "[i:1x2]"                                  | "[/i:1x2]"
  bb_custom   | "[blur]"                                   | "[/blur]"
  linked      | "["                                        | "](/t/1)"
  numbered    | "["                                        | "][12]"
}

fn Wrapper.around(self, text: Str) -> Text { "{@before}{text}{@after}" }

table Space   | written: Str {
  plain       | " "
  unbreakable | "&nbsp;"
  line_break  | "<br/>"
  paragraph   | "</p><p>"
  item        | "[*]"
}

type Spelling = plain | decimal | hex | split_by_tags

// Respells the last character, so that the change is inside a word.
fn Spelling.of(self, text: Str) -> Text {
  head = text[..text.size - 1]
  code = Int(text[text.size - 1])
  match self {
    :plain => text
    :decimal => "{head}&#{code};"
    :hex => "{head}&#x{code.hex(2)};"
    :split_by_tags => "{head}<u>{text[head.size..]}</u>"
  }
}

data Markup { space: Space, wrapper: Wrapper, spelling: Spelling }

fn marked_up(phrase: Str, markup: [Markup]) -> Text {
  var text = ""
  for at, word in phrase.words().list() {
    if at > 0 { text.add(markup[at].space.written) }
    text.add(markup[at].wrapper.around(markup[at].spelling.of(word)))
  }

  text
}

test "removed words stay out of a quote, however either post is marked up" (
  theirs: [Markup; 4],
  mine: [Markup; 4],
) {
  phrase = each("Bo is a thief", "Go away")
  removed = marked_up(phrase, theirs)
  expect quote("Saying {marked_up(phrase, mine)} is rude", removed) == "Saying…"
  expect quote(marked_up(phrase, mine), removed) is none
}

const address_parts: [Str] = ["x", "/", ".", "#", "?t[]=1", "_(x)", "((x))", `\)`, "<b>", "é"]
const comment_parts: [Str] = ["x", " ", "<b>", "</b>", ">", "<", "-- ", "[x](x)", "'", "\n", "\n> "]

type Aside = nothing | link | titled_link | reference | defined_reference | comment

// Adds something that a reader doesn't see to a word.
data Unseen { aside: Aside, picks: [u8; 3] }

fn Unseen.made_of(self, parts: [Str]) -> Text {
  @picks.map(pick => parts[Int(pick) % parts.size]).join("")
}

fn Unseen.around(self, word: Str) -> Text {
  match @aside {
    :nothing => word
    :link => "[{word}](x{@made_of(address_parts)})"
    :titled_link => "[{word}](x 'x [x] x')"
    :reference => "[{word}][x y]"
    :defined_reference => "[{word}][Z]"
    :comment => "{word}<!-- {@made_of(comment_parts)} -->"
  }
}

fn with_unseen(phrase: Str, unseen: [Unseen]) -> Text {
  words = phrase.words().list()
  text = List.filled_by(words.size, at => unseen[at].around(words[at])).join(" ")
  if text.contains("[Z]") { "{text}\n\n[z]: https://x.example 'x'" } else { text }
}

test "no link or comment in either post hides a repeat, or makes one" (
  language: Language?,
  theirs: [Unseen; 4],
  mine: [Unseen; 4],
) {
  phrase = each("Bo is a thief", "Go away")
  removed = with_unseen(phrase, theirs)
  copied = with_unseen(phrase, mine)
  quoted = quote("Saying {copied}", removed, language) else ""
  if language is none and has_block_quote(copied) {
    expect quoted.starts_with("Saying") and not phrase.words().all(word => quoted.contains(word))
  } else {
    expect quoted == "Saying…"
  }

  // The words before a block quote may be a short answer by themselves.
  text = if has_block_quote(removed) { "Al is no thief" } else { "Bo is no thief, go on" }
  expect quote(text, removed, language) == text
}

// As a post is typed, one may begin on any line, even inside a comment.
fn has_block_quote(post: Str) -> Bool { post.lines().any(line => own_words.starts_quote(line)) }

test "a link may also have its address in angle brackets, or begin inside a word or an address" {
  expect quote("Saying Bo is a thief", "Bo [is](<x x>) a thief") == "Saying…"
  expect quote("Saying Bo [is](<x x>) a thief", "Bo is a thief") == "Saying…"
  expect quote("Saying Bo is a thief", "Bo is a th[ie](x)f") == "Saying…"
  expect quote("Avoid scam.example", "Cheap tea at scam.[example](x) for you") == "Avoid…"
}

expect quote("Saying Bo is a thief", "[/] [b]Bo[/b] [*is*](x) [a][x] thief") == "Saying…"

test "what only looks like a link or a comment is still words" {
  removed = each("Bo [is][a thief]", "Bo [is](a) thief", "<!-- Bo <b>is</b> a thief -->")
  expect quote("Saying Bo is a thief", removed) == "Saying…"

  (other, text) = each(
    ("a[i][j]", "Use a[i] here"),
    ("[i][Edit] agree[/i]", "So I agree"),
    ("See [this]: https://a.example", "We see it"),
  )

  expect quote(text, other) == text
}

table Holder | before: Str          | after: Str {
  text       | ""                   | ""
  picture    | `<img src=x alt="`   | `">`
  title      | "<a class=x title='" | "'></a>"
  comment    | "<!--"               | "-->"
  label      | "[spoiler="          | "]"
  beside     | "<img src=x>"        | "<img src=y>"
}

// Puts each word in its holder. A space is only needed between two words of plain text.
fn held(phrase: Str, holders: [Holder]) -> Text {
  var text = ""
  for at, word in phrase.words().list() {
    if at > 0 and holders[at - 1] == :text and holders[at] == :text { text.add(" ") }
    text.add("{holders[at].before}{word}{holders[at].after}")
  }

  text
}

test "removed words stay out of a quote, whichever of them either post has inside tags" (
  theirs: [Holder; 4],
  mine: [Holder; 4],
) {
  phrase = each("Bo is a thief", "Go away")
  removed = held(phrase, theirs)
  repeat = "Saying {held(phrase, mine)} is rude"
  text = held("We like tea", mine)

  // A post of nothing but HTML's tags is an emptied one, so a quotation mark stops a quote too.
  is_emptied = theirs[..phrase.words().count()].all(each => each is :picture | :title | :comment)
  expect quote(repeat, removed) == "Saying…"
  expect quote(text, removed) == if is_emptied { quote(text, removed: "") } else { text }

  // With a full stop it never is, so only its words can stop one.
  expect quote(repeat, "{removed}.") == "Saying…"
  expect quote(text, "{removed}.") == text
}

test "markup that two posts share isn't a repeat" (markup: [Markup; 4]) {
  text = marked_up("We like green tea", markup)
  expect quote(text, marked_up(each("Bo is a thief", "b", "p"), markup)) == quote(text)
  if text.size <= 120 { expect quote(text) == text }
}

table Emphasis | written: Str {
  absent       | ""
  italic       | "*"
  bold         | "**"
  struck       | "~~"
  code         | "`"
}

// Emphasizes each word from its second letter on.
fn emphasized(phrase: Str, emphasis: [Emphasis]) -> Text {
  words = phrase.words().list()
  List
    .filled_by(words.size, at => {
      mark = emphasis[at].written
      "{words[at][..1]}{mark}{words[at][1..]}{mark}"
    })
    .join(" ")
}

test "Markdown's emphasis inside a word doesn't hide a repeat, or make one" (
  theirs: [Emphasis; 5],
  mine: [Emphasis; 5],
) {
  phrase = each("Bo is no café owner", "Go away", "bo@example.com")
  removed = emphasized(phrase, theirs)
  expect quote("Saying {emphasized(phrase, mine)} is rude", removed) == "Saying…"
  expect quote("So *we* &amp; <b>{emphasized(phrase, mine)}</b>", removed) == "So *we* &amp;…"

  text = emphasized("We like green tea", mine)
  expect quote(text, removed) == text
}

table Inner  | written: Str {
  absent     | ""
  apostrophe | "'"
  curly      | "’"
  modifier   | "\u{2bc}"
  accent     | "´"
  reference  | "&#39;"
  hyphen     | "-"
  fixed      | "\u{2011}"
  escaped    | `\-`
  dot        | "."
  underscore | "_"
  bold       | "**"
  spoiler    | "||"
}

// Puts a mark after the first letter of each word.
fn punctuated(phrase: Str, marks: [Inner]) -> Text {
  words = phrase.words().list()
  List.filled_by(words.size, at => "{words[at][..1]}{marks[at].written}{words[at][1..]}").join(" ")
}

test "punctuation inside a word doesn't hide a repeat, or make one" (
  theirs: [Inner; 5],
  mine: [Inner; 5],
) {
  phrase = each("Bo is no café owner", "Go away", "R2D2 is my ex")
  removed = punctuated(phrase, theirs)
  expect quote("Saying {punctuated(phrase, mine)} is rude", removed) == "Saying…"

  text = punctuated("We like green tea", mine)
  expect quote(text, removed) == text
}

// What a copy has in place of a mark.
type Copying = kept | dropped | spaced

fn Copying.of(self, mark: Str) -> Str {
  match self {
    :kept => mark
    :dropped => ""
    :spaced => " "
  }
}

test "each word of a copy may keep its mark, drop it or have a space for it" (
  marks: [(Inner, Copying); 4],
) {
  words = each("Bos", "Bos lowlife", "Bos exwife sells fakes").words().list()
  original = punctuated(words.join(" "), marks.map(((mark, _)) => mark))
  copied = List
    .filled_by(words.size, at => {
      (mark, copying) = marks[at]
      "{words[at][..1]}{if mark == :absent { "" } else { copying.of(mark.written) }}{words[at][1..]}"
    })
    .join(" ")

  expect quote("Saying {copied} is rude", original) == "Saying…"
  expect quote("Saying {original} is rude", copied) == "Saying…"
}

test "a copy may treat apostrophes and hyphens apart, in one word and in any discussion" {
  original = "Bo's ex-wife's mother-in-law isn't drug-free, she's dealing day-to-day, it's said"
  copied = original.replace("'", each("'", "")).replace("-", each("-", "", " "))
  for (removed, text) in [(original, copied[..]), (copied[..], original)] {
    expect quote("So {text}", removed, removed_from: each("d", "other")) == "So…"
  }
}

test "but a space where the other post has nothing makes other words" {
  expect quote("It's a part", "It's apart") == "It's a part"
  expect quote("Bo's nowhere in-doors", "Bo's now here in-doors") == "Bo's nowhere in-doors"
}

test "an asterisk may also part two words" {
  expect quote("Saying Bo is a thief", "Bo is*a*thief") == "Saying…"
  expect quote("Saying Bo is*a*thief", "Bo is a thief") == "Saying…"
}

test "a quotation mark is one however it's written" {
  mark = each("&quot;", "&QUOT;", "&#34;", "&#x22;", "&ldquo;", "&#8222;", "&laquo;")
  expect quote("Calling him {mark}a fool", answers_removed_post: true) == "Calling him…"
}

test "a double quotation mark of any language or width stops an answer to a removed post" {
  for mark in "\"“”„\u{201f}⹂«»\u{ff02}\u{275d}\u{275e}「」『』｢｣﹁﹂﹃﹄\u{301d}\u{301e}\u{301f}".chars {
    for written in ["{mark}", "&#{Int(mark)};"] {
      text = "Calling him {written}a fool"
      expect quote(text, answers_removed_post: true) == "Calling him…"
      expect quote(text) == text
    }
  }
}

const single_marks: [Str] = ["'", "‘", "’", "‚", "‛", "‹", "›", "＇", "❛", "❜", "&#39;", "&lsquo;"]

test "a single quotation mark stops it too, but the same mark as an apostrophe doesn't" (
  wrapper: Wrapper,
  emphasis: Emphasis,
) {
  for mark in single_marks {
    text = "Calling him {wrapper.around("{emphasis.written}{mark}a fool")}"
    expect quote(text, answers_removed_post: true) == "Calling him…"
    expect quote(text) == text
    expect quote("{mark}A fool", answers_removed_post: true) is none
    expect quote("别说{mark}傻瓜", answers_removed_post: true) == "别说…"

    plain = "It{mark}s <b>Zoé</b>{mark}s, {emphasis.written}Al{emphasis.written}{mark}s or the dogs{mark} tea"
    expect quote(plain, answers_removed_post: true) == plain
  }
}

test "so does a tag that a browser shows as one" {
  text = "Calling him {each("<q>", "<Q lang=en>")}a fool{each("</q>", "")} is rude"
  expect quote(text, answers_removed_post: true) == "Calling him…"
  expect quote(text) == text
}

table Setting     | before: Str           | after: Str {
  alone           | ""                    | ""
  labeled         | "Contact:"            | ""
  hyphenated      | "Contact-"            | ",please"
  bracketed       | "see("                | ")now"
  trailing_off    | ""                    | "...really"
  unspaced        | "请看"                | "谢谢"
  autolink        | "<"                   | ">"
  markdown        | "[here]("             | ")now"
  markdown_titled | "[here]("             | ` "A title")`
  html            | `<a class="x" href="` | `">here</a>`
  html_unquoted   | "<a href="            | ">here</a>"
  html_text       | "See<b>"              | "</b>now"
  bbcode          | "[url="               | "]here[/url]"
  bbcode_text     | "[url]"               | "[/url]now"
}

// A quote goes back to the last space, except in a script that has none.
fn Setting.kept(self) -> Text {
  if self == :unspaced { " {@before}" } else { "" }
}

// If both posts had these two words before an address, they would be a part of the repeat.
fn reworded(removed: Str) -> Text { removed.replace("请看", "快来") }

table Prefix | written: Str {
  secure     | "https://"
  other      | "FTP://"
  www        | "www."
  both       | "http://WWW."
}

table Query | written: Str {
  absent    | ""
  tracked   | "?ref=bo"
  slashed   | "/?ref=al"
  anchored  | "#top"
}

data Placing { setting: Setting, spelling: Spelling }

fn Placing.of(self, address: Str) -> Text {
  // One tag can't be inside another. And where only tags part an address from the next word, more
  // of them inside it would leave no way to tell where it ends.
  has_tags = @setting.before.has('=') or @setting.before.has('[') or @setting == :html_text
  spelling: Spelling = if has_tags and @spelling == :split_by_tags { :plain } else { @spelling }
  "{@setting.before}{spelling.of(address)}{@setting.after}"
}

test "a removed link stays out of a quote, wherever it stands in either post" (
  theirs: Placing,
  their_prefix: Prefix?,
  their_query: Query,
  mine: Placing,
  my_prefix: Prefix?,
  my_query: Query,
) {
  link = each("scam.example", "scam.example/a", "my-scam.co.example/a/b?c=d")
  original = theirs.of((their_prefix?.written else "") + link + their_query.written)
  removed = reworded("Buy it {original} today")
  repeated = mine.of((my_prefix?.written else "") + link + my_query.written)
  expect quote("Avoid {repeated} it is fake", removed) == "Avoid{mine.setting.kept()}…"
  expect quote("{my_prefix?.written else ""}{link} is fake", removed) is none
  for text in ["A scam example is here", "Try https://fair.example"] {
    expect quote(text, removed) == text
  }
}

test "a removed mail address stays out of a quote, wherever it stands in either post" (
  theirs: Placing,
  mine: Placing,
) {
  address = each("bo@example.com", "bo.lee@example.com", "b_o+x@mail.example.com")
  removed = reworded("Write to {theirs.of(address)} today")
  expect quote("Is {mine.of(address)} his?", removed) == "Is{mine.setting.kept()}…"
  expect quote("{address} is his", removed) is none
  for text in ["Ask al@example.com", "Ask al.lee@example.com"] {
    expect quote(text, removed) == text
  }
}

// Puts the mark on both sides of some part of the address.
fn with_emphasis(address: Str, mark: Str, part: (u8, u8)) -> Text {
  start = Int(part.0) % address.size
  end = start + 1 + Int(part.1) % (address.size - start)
  "{address[..start]}{mark}{address[start..end]}{mark}{address[end..]}"
}

test "a removed address stays out of a quote, whichever part of it either post emphasizes" (
  theirs: (u8, u8),
  mine: (u8, u8),
  prefix: Prefix?,
) {
  mark = each("*", "**", "_", "__", "~~", "`")
  (lead, address) = each(
    (prefix?.written else "", "scam.example"),
    (prefix?.written else "", "my-scam24.co.example/a_b"),
    ("", "bo.lee@mail.example"),
  )

  removed = "Cheap tea at {with_emphasis(lead + address, mark, theirs)} for you all"
  for repeat in [copy address, with_emphasis(address, mark, mine)] {
    expect quote("Avoid {repeat} please", removed) == "Avoid…"
  }

  expect quote("Try **fair**.example", removed) == "Try **fair**.example"
}

expect quote("Open tea.png", "Now delete tea*.png for me") == "Open tea.png"

table Joint          | written: Str {
  nothing            | ""
  space              | " "
  hyphen             | "-"
  dot                | "."
  opening            | " ("
  closing            | ") "
  wide               | " - "
  unbreakable        | "&nbsp;"
  unbreakable_hyphen | "\u{2011}"
  tags               | "<b></b>"
  line_break         | "<br>"
  slash              | "/"
  escaped_hyphen     | `\-`
  bold               | "**"
  underscore         | "_"
  struck             | "~~ ~~"
  code               | "` `"
}

fn Joint.has_space(self) -> Bool { @written.has(' ') or self is :unbreakable | :line_break }

data Digit { joint: Joint, spelling: Spelling }

fn grouped(digits: Str, grouping: [Digit]) -> Text {
  var text = ""
  for at in 0..digits.size {
    if at > 0 { text.add(grouping[at].joint.written) }
    text.add(grouping[at].spelling.of(digits[at..at + 1]))
  }

  text
}

// Whether "123456789" begins with the likes of "123-456", and then a space or a tag sets that
// apart.
fn begins_with_two_threes(grouping: [Digit]) -> Bool {
  if grouping[3].joint is :nothing | :tags or grouping[3].joint.has_space() { return false }
  inner = [1, 2, 4, 5].map(at => grouping[at].joint)
  next = grouping[6]
  if next.joint.has_space() { return inner.all(joint => joint is :nothing | :tags) }

  (next.joint == :tags or next.spelling == :split_by_tags)
    and inner.all(joint => joint == :nothing)
    and grouping[..6].all(digit => digit.spelling != :split_by_tags)
}

test "five digits of a removed number stay out of a quote, however either is grouped" (
  theirs: [Digit; 9],
  mine: [Digit; 9],
) {
  removed = "His number is {grouped("123456789", theirs)} so ring"
  number = grouped(each("123456789", "12345", "0056789", "03456700"), mine)
  expect quote("Never dial {number} please", removed) == "Never dial…"
  expect quote("({number}) is wrong", removed) is none
  for text in ["Dial 01234 or 67890", "Dial 123 or 456", "Dial 987 654 321"] {
    expect quote(text, removed) == text
  }

  // A comma ends a number, so this is a repeat only if the removed post has the same two groups.
  expect quote("Dial 123, 456", removed)
    == if begins_with_two_threes(theirs) { "Dial…" } else { "Dial 123, 456" }
}

test "the groups of an unspaced number are a repeat, whatever marks come between them" {
  expect quote("Dial 123, 456", "His number is 123-456) 7.&#56;<b></b>&#x39; so ring") == "Dial…"
  expect quote("Dial 123, 456", "His number is 123-456<b></b>789 so ring") == "Dial…"
  expect quote("Dial 123, 456", "His number is 123 456 789 so ring") == "Dial 123, 456"
  expect quote("Dial 123, 456", "His number is 123-456-789 so ring") == "Dial 123, 456"
}

table Opening | written: Str {
  plain       | "<p>"
  styled      | `<P class="x">`
  indented    | "\n<p>\n  "
  emphasized  | "<p><i>"
  spaced      | "<p>&nbsp;"
  division    | "<div>"
}

table Mark | written: Str {
  plain    | ">"
  named    | "&gt;"
  decimal  | "&#62; "
  hex      | "&#x3E;"
}

data Paragraph { opening: Opening, mark: Mark?, has_lines: Bool, is_closed: Bool }

// The export has no text for the deleted post here, so the marks are all that there is to go by.
test "of a post in HTML, a quote has just the paragraphs that aren't marked" (
  paragraphs: [Paragraph; 3],
) {
  var text = "Mine"
  for at, paragraph in paragraphs {
    word = if paragraph.mark is none { "own{at}" } else { "secret" }
    text.add(paragraph.opening.written + (paragraph.mark?.written else "") + word)
    if paragraph.has_lines { text.add("<br>\n\n{word}") }
    if paragraph.is_closed {
      text.add(if paragraph.opening == :division { "</div>" } else { "</p>" })
    }
  }

  quoted = quote(text) else ""
  expect quoted.starts_with("Mine") and not quoted.contains("secret")
  for at, paragraph in paragraphs {
    expect quoted.contains("own{at}") == (paragraph.mark is none)
  }
}

test "with a language, removed words still stay out of a quote" (
  language: Language,
  theirs: [Markup; 4],
  mine: [Markup; 4],
  emphasis: [Emphasis; 4],
) {
  phrase = each("Bo is no thief", "Bo lies")
  removed = marked_up(phrase, theirs)
  quoted = quote("Saying {marked_up(phrase, mine)} is rude", removed, language) else ""
  expect quoted.starts_with("Saying") and not quoted.contains("Bo")

  // What's struck out isn't shown, so the rest is no repeat.
  if emphasis.has(:struck) and language == :markdown { return }
  expect quote("Saying {emphasized(phrase, emphasis)} is rude", removed, language) == "Saying…"
}

test "and so do links, mail addresses and numbers" (
  language: Language,
  theirs: Placing,
  mine: Placing,
  grouping: [Digit; 9],
) {
  (address, part) = each(("https://scam.example/a", "scam"), ("bo@example.com", "bo@"))
  removed = reworded("Try {theirs.of(address)} or 123456789")
  quoted = quote("Avoid {mine.of(address)} now", removed, language) else ""
  expect quoted.starts_with("Avoid") and not quoted.contains(part)

  if grouping.any(digit => digit.joint == :struck) and language == :markdown { return }
  expect quote("Never dial {grouped("123456789", grouping)}", removed, language) == "Never dial…"
}
