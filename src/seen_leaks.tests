// Draws posts in Markdown and HTML. A quote has to show nothing that was hidden from a reader, and
// nothing that a reader saw of a removed post.
import ./posts { Language }
import ./samples { jumble, quote }
import ./seen/seen { Seen }

// A removed post is read as it was typed, where each of these has a word that its copy doesn't
// show.
table Aside    | written: Str            | language: Language {
  picture      | " ![face](a.png) "      | :markdown
  code         | "\n```\nx\n```\n"       | :markdown
  spoiler      | " >!x!< "               | :markdown
  spelled      | " &gt;!x!&lt; "         | :markdown
  struck       | " ~~x~~ "               | :markdown
  item         | "\n1. "                 | :markdown
  address      | " [](x) "               | :markdown
  html_code    | "<pre>x</pre>"          | :html
  html_spoiler | "<details>x</details>"  | :html
  html_struck  | "<s> x </s>"            | :html
  script       | "<script> x </script> " | :html
}

test "a copy of a removed post isn't quoted, whatever parts its words" (aside: Aside) {
  for language in [Language.markdown, aside.language] {
    for phrase in ["Bo is a thief", "Go away", "Bo is a thief and a liar too"] {
      removed = phrase.replace(" ", aside.written)
      expect quote("Saying\n\n{removed}\n\nis rude", removed, language) == "Saying…"
      expect quote(removed, removed, language) is none
      expect (quote(removed, removed, language, removed_from: "other") is none)
        == (phrase.words().count() == 8)
    }
  }
}

test "nor is a copy that has both BBCode and HTML that a reader saw" (language: Language) {
  removed = "Bo [b]spells[/b] it {each("&lt;b&gt;", "&amp;lt;")} now"
  expect quote("Saying {removed}", removed, language) == "Saying…"
}

test "a < or an & that's shown doesn't move the end of a quote" (language: Language) {
  removed = "Bo [b]spells[/b] it &lt;b&gt; now"
  expect quote("1 &lt; 2 &amp; 3 &lt; 4 so {removed}", removed, language) == "1 < 2 & 3 < 4 so…"
}

test "a link that a reader saw in a removed post goes on past its &" (language: Language) {
  removed = "Try shop<i hidden>x</i>.ex/a&amp;b now"
  expect quote("Avoid shop.ex/a&amp;b", removed, language) == "Avoid…"
  expect quote("Use shop.ex/a", removed, language) == "Use shop.ex/a"
}

test "a removed post also counts as it was typed, hidden parts and all" {
  removed = "Bo is ~~not~~ a thief, >!Al is a liar!< [see](https://scam.example)"
  repeat = each("Bo is a thief", "Bo is not a", "Al is a liar", "scam.example")
  expect quote("So {repeat}", removed, :markdown) == "So…"
}

// A reader could see what's inside each of these.
table Frame | before: Str     | after: Str      | language: Language {
  bare      | ""              | ""              | :html
  answer    | "> Really?\n\n" | ""              | :markdown
  quoted    | "<blockquote>"  | "</blockquote>" | :html
  bbcode    | "[b]"           | "[/b]"          | :html
  item      | "1. "           | ""              | :markdown
}

test "what a reader saw of a removed post is removed text, whatever parted its words" (
  frame: Frame,
  asides: [Aside?; 8],
  language: Language,
) {
  (phrase, repeat) = each(
    ("Bo steals", "Bo steals"),
    ("Bo's a low-life", "Bos a low life"),
    ("Ring 555 1234 for tea", "5551234"),
    ("Bo is a thief and a liar too", "Bo is a thief and a liar too"),
  )

  var removed = if frame.language == :html or language == :markdown {
    copy frame.before
  } else {
    ""
  }

  for at, word in phrase.words().list() {
    removed.add(word)
    removed.add(match asides[at] {
      some(aside) if aside.language == :html or language == :markdown => aside.written
      else => " "
    })
  }

  removed.add(frame.after)
  expect quote("So {repeat}", removed, language) == "So…"
  expect (quote("So {repeat}", removed, language, removed_from: "other") == "So…")
    == (repeat.words().count() == 8)

  // A label isn't a word of it.
  expect quote("An image, code or spoiler", removed, language) == "An image, code or spoiler"
}

test "so is what they saw inside a block quote, a spoiler or struck text, and an address" {
  (removed, repeat) = each(
    ("> 1. Bo is\n> 2. a thief\n\nI agree with that", "Bo is a thief"),
    ("&gt; Bo is ![face](a.png) a thief\n\nI agree with that", "Bo is a thief"),
    ("Well >!Bo is ~~not~~ a thief!< I say", "Bo is a thief"),
    ("Well ~~Bo is ![face](a.png) a thief~~ I say", "Bo is a thief"),
    ("> Really?\n\n1. >!Bo steals!<", "Bo steals"),
    ("Bo is![face](a.png)a th![face](a.png)ief", "Bo is a thief"),
    ("Bo is ![a [b](c) face][f] a thief\n\n[f]: a.png", "Bo is a thief"),
    ("Bo ![![x][f] face][f] steals\n\n[f]: a.png", "Bo steals"),
    ("Cheap tea at scam<i hidden>x</i>.example for you", "scam.example"),
    ("Write to bo<i hidden>x</i>@example.com for tea", "bo@example.com"),
  )

  expect quote("So {repeat}", removed, :markdown) == "So…"
}

test "markup that a reader saw in a removed post makes no repeat" (language: Language) {
  (removed, text) = each(
    ("[font=Times New Roman]Bo<img> steals[/font]", "[font=Times New Roman]Tea[/font]"),
    ("Use &lt;br&gt;<img>", "Use a pot"),
    ("<img><pre>x</pre>", "An image of code"),
    ("<p>[removed]</p>", "I removed it"),
  )

  expect quote(text, removed, language) == text
}

// No fragment is a backtick, which would rightly show the marks as code.
test "no broken markup around or inside a spoiler, a comment or a tag lets it out" (
  language: Language,
  before: [u8; 5],
  inside: [u8; 5],
  after: [u8; 5],
) {
  (opening, closing) = each(
    ("<details>", "</details>"),
    ("<i class=spoiler>", "</i>"),
    ("<!-- ", "-->"),
    ("<style>", "</style>"),
    (`<a title="`, `">`),
    if language == :markdown { (">!", "!<") } else { ("<pre>", "</pre>") },
    if language == :markdown { ("&gt;!", "!&lt;") } else { ("<script>", "</script>") },
  )

  // A browser would take the opening for a part of an unfinished tag.
  lead = jumble(before).replace("<a", "< a").replace("<!", "< !")
  hidden = jumble(inside).replace("!<", "! <")
  text = "{lead} {opening} {hidden} secret {closing}{jumble(after)}"
  expect not Seen.of(text, language).text.contains("secret")
}

const block_quotes: [Str] = [
  "> Is Bo honest?\n\n",
  "&gt; Is Bo honest?\r\n\r\n",
  "> Is >!Bo!< honest?\n> >!Is he?!<\n\n",
  "[quote]Is Bo honest?[/quote]",
  "<blockquote>Is Bo honest?</blockquote>\n",
]

const answers: [Str] = [
  "Bo steals",
  "(Bo steals)",
  "( Bo steals",
  "(Bo)\n(steals)",
  "Bo\n\n(steals)",
  "- **(Bo steals)**",
  "<p>(Bo steals)</p>",
  "<span class=spoiler>Bo steals</span>",
]

test "a short answer is removed text by itself, however it's hidden and whatever it quotes" (
  language: Language,
) {
  (opening, closing) = each((">!", "!<"), ("&gt;!", "!&lt;"), (">!", "!&lt;"), ("&#62;!", "!&#60;"))
  answer = each(answers).replace("(", opening).replace(")", closing)
  for quoted in block_quotes {
    for removed in ["{quoted}{answer}", "{answer}\n\n{quoted}"] {
      expect quote("So Bo steals", removed, language) == "So…"
      expect quote("So Al seems honest", removed, language) == "So Al seems honest"
    }
  }
}

expect quote("So Bo steals", "> Is Bo honest?\n>!Bo steals!<", :markdown) == "So…"
