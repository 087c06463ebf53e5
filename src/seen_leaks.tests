// Draws posts in Markdown and HTML. A quote has to show what a reader saw, and nothing that was
// hidden or removed.
import unicode
import ./own_words
import ./posts { Language }
import ./samples { quote }
import ./seen { Seen }

// A removed post is read as it was typed, where each of these has a word that its copy doesn't
// show.
table Aside    | written: Str            | language: Language {
  picture      | " ![face](a.png) "      | :markdown
  code         | "\n```\nx\n```\n"       | :markdown
  spoiler      | " >!x!< "               | :markdown
  spelled      | " &gt;!x!&lt; "         | :markdown
  struck       | " ~~x~~ "               | :markdown
  item         | "\n1. "                 | :markdown
  address      | " [](x) "               | :markdown
  html_code    | "<pre>x</pre>"          | :html
  html_spoiler | "<details>x</details>"  | :html
  html_struck  | "<s> x </s>"            | :html
  script       | "<script> x </script> " | :html
}

test "a copy of a removed post isn't quoted, whatever parts its words" (aside: Aside) {
  for language in [Language.markdown, aside.language] {
    for phrase in ["Bo is a thief", "Go away", "Bo is a thief and a liar too"] {
      removed = phrase.replace(" ", aside.written)
      expect quote("Saying\n\n{removed}\n\nis rude", removed, language) == "Saying…"
      expect quote(removed, removed, language) is none
      expect (quote(removed, removed, language, removed_from: "other") is none)
        == (phrase.words().count() == 8)
    }
  }
}

test "nor is a copy that has both BBCode and HTML that a reader saw" (language: Language) {
  removed = "Bo [b]spells[/b] it {each("&lt;b&gt;", "&amp;lt;")} now"
  expect quote("Saying {removed}", removed, language) == "Saying…"
}

test "a removed post also counts as it was typed, hidden parts and all" {
  removed = "Bo is ~~not~~ a thief, >!Al is a liar!< [see](https://scam.example)"
  repeat = each("Bo is a thief", "Bo is not a", "Al is a liar", "scam.example")
  expect quote("So {repeat}", removed, :markdown) == "So…"
}

// A reader could see what's inside each of these.
table Frame | before: Str     | after: Str      | language: Language {
  bare      | ""              | ""              | :html
  answer    | "> Really?\n\n" | ""              | :markdown
  quoted    | "<blockquote>"  | "</blockquote>" | :html
  bbcode    | "[b]"           | "[/b]"          | :html
  item      | "1. "           | ""              | :markdown
}

test "what a reader saw of a removed post is removed text, whatever parted its words" (
  frame: Frame,
  asides: [Aside?; 8],
  language: Language,
) {
  (phrase, repeat) = each(
    ("Bo steals", "Bo steals"),
    ("Bo's a low-life", "Bos a low life"),
    ("Ring 555 1234 for tea", "5551234"),
    ("Bo is a thief and a liar too", "Bo is a thief and a liar too"),
  )

  var removed = if frame.language == :html or language == :markdown {
    copy frame.before
  } else {
    ""
  }

  for at, word in phrase.words().list() {
    removed.add(word)
    removed.add(match asides[at] {
      some(aside) if aside.language == :html or language == :markdown => aside.written
      else => " "
    })
  }

  removed.add(frame.after)
  expect quote("So {repeat}", removed, language) == "So…"
  expect (quote("So {repeat}", removed, language, removed_from: "other") == "So…")
    == (repeat.words().count() == 8)

  // A label isn't a word of it.
  expect quote("An image, code or spoiler", removed, language) == "An image, code or spoiler"
}

test "so is what they saw inside a block quote, a spoiler or struck text, and an address" {
  (removed, repeat) = each(
    ("> 1. Bo is\n> 2. a thief\n\nI agree with that", "Bo is a thief"),
    ("&gt; Bo is ![face](a.png) a thief\n\nI agree with that", "Bo is a thief"),
    ("Well >!Bo is ~~not~~ a thief!< I say", "Bo is a thief"),
    ("Well ~~Bo is ![face](a.png) a thief~~ I say", "Bo is a thief"),
    ("> Really?\n\n1. >!Bo steals!<", "Bo steals"),
    ("Bo is![face](a.png)a th![face](a.png)ief", "Bo is a thief"),
    ("Bo is ![a [b](c) face][f] a thief\n\n[f]: a.png", "Bo is a thief"),
    ("Bo ![![x][f] face][f] steals\n\n[f]: a.png", "Bo steals"),
    ("Cheap tea at scam<i hidden>x</i>.example for you", "scam.example"),
    ("Write to bo<i hidden>x</i>@example.com for tea", "bo@example.com"),
  )

  expect quote("So {repeat}", removed, :markdown) == "So…"
}

test "markup that a reader saw in a removed post makes no repeat" (language: Language) {
  (removed, text) = each(
    ("[font=Times New Roman]Bo<img> steals[/font]", "[font=Times New Roman]Tea[/font]"),
    ("Use &lt;br&gt;<img>", "Use a pot"),
    ("<img><pre>x</pre>", "An image of code"),
    ("<p>[removed]</p>", "I removed it"),
  )

  expect quote(text, removed, language) == text
}

// `shown` is what the ticket's table puts in a quote, or none if that's the words inside.
table Element    | before: Str                           | after: Str            | shown: Str?   | language: Language {
  bare           | ""                                    | ""                    | none          | :html
  link           | `<a href="/secret" title='"secret"'>` | "</a>"                | none          | :html
  span           | "<span>"                              | "</span>"             | none          | :html
  custom         | "<x-secret secret>"                   | "</x-secret>"         | none          | :html
  code           | "<pre>"                               | "</pre>"              | " [code] "    | :html
  details        | "<details><summary>secret</summary>"  | "</details>"          | " [spoiler] " | :html
  classed        | `<span class="a spoilers">`           | "</span>"             | "[spoiler]"   | :html
  struck         | "<del>"                               | "</del>"              | " … "         | :html
  quoted         | "<blockquote>"                        | "</blockquote>"       | " … "         | :html
  hidden         | "<span hidden>"                       | "</span>"             | ""            | :html
  marked_link    | "["                                   | `](/secret "secret")` | none          | :markdown
  marked_picture | "!["                                  | "](secret.png)"       | "[image]"     | :markdown
  marked_spoiler | ">!"                                  | "!<"                  | "[spoiler]"   | :markdown
  spelled        | "&gt;!"                               | "!&lt;"               | "[spoiler]"   | :markdown
  bold           | "**"                                  | "**"                  | none          | :markdown
  marked_struck  | "~~"                                  | "~~"                  | " … "         | :markdown
}

// These can't hold another element.
table Leaf | written: Str                          | shown: Str {
  word     | "é&amp;"                              | "é&"
  comment  | "<!-- secret > </span> !< -->"        | ""
  picture  | `<img alt="secret > secret">`         | "[image]"
  script   | "<script>'</details>secret'</script>" | ""
}

data Nest { elements: [Element; 3], leaf: Leaf }

// Returns the nest as it's typed, and as it's seen. Each element has a word at either end.
fn Nest.written(self, language: Language) -> (Text, Text) {
  var typed = copy @leaf.written, shown = copy @leaf.shown
  for element in @elements {
    if element.language == :markdown and language == :html { continue }
    typed = "{element.before}a {typed} b{element.after}"
    shown = if element.shown is some(fixed) { copy fixed } else { "a {shown} b" }
  }

  (typed, shown)
}

test "a post is seen as the ticket's table says, however its elements are nested" (
  language: Language,
  nests: [Nest; 3],
) {
  parts = nests.map(nest => nest.written(language))
  typed = parts.map(part => copy part.0).join(" and ")
  expected = "So {parts.map(part => copy part.1).join(" and ")} on".words().list().join(" ")
  expect Seen.of("So {typed} on", language).text == expected
}

const fragments: [Str] = [
  " ", "\n", "\n\n", "a", "<", ">", "!", "*", "~~", "[", "](x)", "&", "# ", "- ", "\n> ", "</p>",
  "<b>", "</b>", "<s>", "</s>", "<blockquote>", "</blockquote>", "[quote]", "[/quote]", "<#gap>",
  "<img>", "\\ ", "\r",
]

fn jumble(picks: [u8]) -> Text {
  picks.map(pick => fragments[Int(pick) % fragments.size]).join("")
}

// No fragment is a backtick, which would rightly show the marks as code.
test "no broken markup around or inside a spoiler, a comment or a tag lets it out" (
  language: Language,
  before: [u8; 5],
  inside: [u8; 5],
  after: [u8; 5],
) {
  (opening, closing) = each(
    ("<details>", "</details>"),
    ("<i class=spoiler>", "</i>"),
    ("<!-- ", "-->"),
    ("<style>", "</style>"),
    (`<a title="`, `">`),
    if language == :markdown { (">!", "!<") } else { ("<pre>", "</pre>") },
    if language == :markdown { ("&gt;!", "!&lt;") } else { ("<script>", "</script>") },
  )

  // A browser would take the opening for a part of an unfinished tag.
  lead = jumble(before).replace("<a", "< a").replace("<!", "< !")
  hidden = jumble(inside).replace("!<", "! <")
  text = "{lead} {opening} {hidden} secret {closing}{jumble(after)}"
  expect not Seen.of(text, language).text.contains("secret")
}

const spoiler_fragments: [Str] = [
  ">!", "!<", ">!", "!<", "> ", " <", "!", " a ", " ", "\n", "\n\n", "\n\\>", "*", "~~", "[",
  "](x)", "\n- ", "\n# ",
]

test "a post is seen the same when an export spells its brackets as references" (picks: [u8; 12]) {
  typed = picks.map(pick => spoiler_fragments[Int(pick) % spoiler_fragments.size]).join("")
  text = typed.replace("<", "< ")  // A tag that's spelled is only text, so no < may begin one.
  spelled = text.replace(">", "&gt;").replace("<", "&lt;")
  expect Seen.of(spelled, :markdown).text == Seen.of(text, :markdown).text
}

const quote_fragments: [Str] = [
  " ",
  "\n",
  "\n\n",
  "> ",
  "&gt; ",
  `\> `,
  "<p>",
  "</p>",
  "<div>",
  "<br>",
  "<li>",
  "<b>",
  "<code>",
  "<!-- c -->",
  "<img>",
  "\n- ",
  "\n# ",
  "<blockquote>",
  "</blockquote>",
  "[quote]",
  "[/quote]",
  "[center]",
  "word",
  "word",
]

test "the same words are in block quotes with a language as without one" (picks: [u8; 10]) {
  var text = "Mine\n"
  for at, pick in picks {
    text.add(quote_fragments[Int(pick) % quote_fragments.size].replace("word", " word{at} "))
  }

  expected = own_words.of(text).words().filter(word => word.starts_with("word"))
  seen = Seen.of(text, each(Language.all))
  expect seen.text.words().filter(word => word.starts_with("word")) == expected
}

test "any text gives a short quote on one line" (language: Language, parts: List<(Text, u8)>) {
  text = parts.map(((part, pick)) => part + jumble([pick])).join(each("", "`"))
  if quote(text, "Bo is a thief", language) is some(found) {
    expect unicode.grapheme_count(found) <= 121 and unicode.words(found).join(" ") == found
  }
}

// The letter after each < is also the name of an element.
const comparisons: [Str] = ["a<b", "x <y", "t<s", "i<p", "n<a", "1<?", "a</b"]

const clauses: [Str] = [
  "and n=3",
  "when n=3.",
  "n = 3?",
  "id=3,",
  `name="Bo"`,
  "it's hidden",
  "\nso",
  "\n\nSo",
]

// Each has a > that isn't a tag's.
table Sequel  | written: Str                 | shown: Str {
  next_line   | "\n> secret\n\n"             | " … "
  paragraph   | "\n\n> secret\n\n"           | " … "
  item        | "\n- > secret\n\n"           | " … "
  emphasized  | "\n\n**> secret**\n\n"       | " … "
  spelled     | "\n&gt; secret > secret\n\n" | " … "
  spoiler     | "\n>!secret!< "              | " [spoiler] "
  bracketed   | " (>!secret!<) "             | " ([spoiler]) "
  touching    | " too>!secret!< "            | " too[spoiler] "
  spelled_out | " (&gt;!x > secret!&lt;) "   | " ([spoiler]) "
  sign        | "\n\nBut b>2 "               | " But b>2 "
}

test "a comparison in Markdown is seen whole, and so is whatever follows it" (
  sign: u8,
  picks: [u8; 3],
  sequel: Sequel,
) {
  rest = picks.map(pick => clauses[Int(pick) % clauses.size]).join(" ")
  comparison = "If {comparisons[Int(sign) % comparisons.size]} or {rest}"
  expect Seen.of("{comparison}{sequel.written}{each("No", "<b>No</b>")}", :markdown).text
    == "{unicode.words(comparison).join(" ")}{sequel.shown}No"
}

test "but a tag is one wherever its > stands" {
  (opening, closing, shown) = each(
    (`<a href="/secret"`, "</a>", "a"),
    ("<a href=/secret", "", "a"),
    (`<x-y secret z="1"`, "</x-y>", "a"),
    ("<span hidden z=1", "</span>", ""),
    ("<span z class=spoiler", "", "[spoiler]"),
    ("<img ismap src=secret", "", "[image]a"),
  )

  expect Seen.of("{opening}{each("", "\n", "\n\n")}>a{closing}", :markdown).text == shown
  expect not Seen.of("{opening}>!{closing} >!x!<", :markdown).text.has('<')
}

expect Seen.of("<x-y secret z=1{each(" ", "\n\n")}/>a", :markdown).text == "a"

const block_quotes: [Str] = [
  "> Is Bo honest?\n\n",
  "&gt; Is Bo honest?\r\n\r\n",
  "> Is >!Bo!< honest?\n> >!Is he?!<\n\n",
  "[quote]Is Bo honest?[/quote]",
  "<blockquote>Is Bo honest?</blockquote>\n",
]

const answers: [Str] = [
  "Bo steals",
  "(Bo steals)",
  "( Bo steals",
  "(Bo)\n(steals)",
  "Bo\n\n(steals)",
  "- **(Bo steals)**",
  "<p>(Bo steals)</p>",
  "<span class=spoiler>Bo steals</span>",
]

test "a short answer is removed text by itself, however it's hidden and whatever it quotes" (
  language: Language,
) {
  (opening, closing) = each((">!", "!<"), ("&gt;!", "!&lt;"), (">!", "!&lt;"), ("&#62;!", "!&#60;"))
  answer = each(answers).replace("(", opening).replace(")", closing)
  for quoted in block_quotes {
    for removed in ["{quoted}{answer}", "{answer}\n\n{quoted}"] {
      expect quote("So Bo steals", removed, language) == "So…"
      expect quote("So Al seems honest", removed, language) == "So Al seems honest"
    }
  }
}

expect quote("So Bo steals", "> Is Bo honest?\n>!Bo steals!<", :markdown) == "So…"
