// Draws what a platform may leave in place of a removed post's text.
import ./samples { export_with, quote }

table Wrapper | before: Str                           | after: Str {
  bare        | ""                                    | ""
  spaced      | " \t"                                 | "\r\n"
  wide        | "\u{3000}"                            | "\u{a0}"
  reference   | "&nbsp;"                              | "&#32;"
  paragraph   | "<p>"                                 | "</p>"
  unclosed    | "<EM>"                                | "<br/>"
  classed     | `<div class="one two three four">`    | "</div>"
  numbered    | `<div id="post-123456" data-x='>'>`   | "</div>"
  styled      | `<span style="color:#999999" hidden>` | "</span>"
  titled      | `<i title="Deleted">`                 | "</i>"
  custom      | "<x-y>"                               | "</x-y>"
  commented   | "<!---->"                             | "<!-- x -->"
  nested      | "<!-- <b></b> -->"                    | "<!-- > x -->"
}

data StandIn { says_removed: Bool, capitals: [Bool; 7], wrappers: [Wrapper; 2] }

fn StandIn.word(self) -> Text {
  word = if @says_removed { "removed" } else { "deleted" }
  List
    .filled_by(word.size, at => {
      if @capitals[at] { word[at..at + 1].upper_ascii() } else { copy word[at..at + 1] }
    })
    .join("")
}

fn StandIn.around(self, text: Str) -> Text {
  [outer, inner] = @wrappers
  "{outer.before}{inner.before}{text}{inner.after}{outer.after}"
}

fn StandIn.written(self) -> Text { @around("[{@word()}]") }

// The output is made from the export alone, so this holds whatever the other posts say.
test "an export with a stand-in is the same as one with no text" (stand_in: StandIn) {
  expect export_with(stand_in.written()) == export_with(none)
}

expect export_with(`<b style="color:#999999" hidden>[deleted]</b>`) == export_with(none)

// A name that the post closes is otherwise a tag in either kind of bracket.
expect export_with("<removed>[removed]</removed>") == export_with(none)

test "any other wording is real text, and is kept out of quotes" (stand_in: StandIn) {
  word = stand_in.word()
  wording = each(
    word,
    "({word})",
    "[{word} ]",
    "[{word}].",
    "*[{word}]*",
    "[b][{word}][/b]",
    "[{word}](/why)",
    "&lt;p&gt;[{word}]",
    "[{word} by Bo]",
    "Bo [{word}]",
    "[{word}]<br>[{word}]",
  )

  removed = stand_in.around(wording)
  expect not export_with(removed).removed_text.lacks_text("d")
  expect quote("Saying {wording} is rude", removed) == "Saying…"
}

// A moderator may overwrite the words of a link, and leave its address.
test "what a post still has inside the tags around a stand-in stays out of a quote" (
  stand_in: StandIn,
) {
  (before, after, repeat) = each(
    (`<a href="https://scam.example/buy">`, "</a>", "scam.example/buy"),
    ("<A HREF=mailto:bo@example.com>", "", "bo@example.com"),
    ("<a href='tel:5551234'>", "</a>", "555 1234"),
    ("", `<img src="pics.example/bo">`, "https://pics.example/bo"),
    (`<img alt="Bo is a thief">`, "", "Bo is a thief"),
    (`<span title="Bo is a thief">`, "</span>", "Bo is a thief"),
    ("", "<!-- Bo is a thief -->", "Bo is a thief"),
  )

  removed = before + stand_in.written() + after
  expect quote("Saying {repeat} is rude", removed) == "Saying…"
  expect quote(`He said "Al lies" earlier`, removed) == "He said…"

  text = "I {stand_in.word()} the cache and it works"
  expect quote(text, removed) == text
}

const blanks: [Str] = [
  "",
  " ",
  "\n",
  "\u{a0}",
  "\u{202f}",
  "\u{feff}",
  "&nbsp;",
  "&nbsp",
  "&#160;",
  "&#xA0;",
  "<p>",
  "</p>",
  "<BR/>",
  "<o:p>",
  "<main>",
  "</x-y>",
  "</>",
  "<td nowrap>",
  "<font size 3>",
  `<b title='>'>`,
  `<i class="a"">`,
  "<noscript>",
  "<title>",
  "<!-- <b> -->",
  "<!DOCTYPE html>",
]

fn blank(picks: [u8]) -> Text { picks.map(pick => blanks[Int(pick) % blanks.size]).join("") }

test "the export lacks a post's text just if it has nothing but white space and tags" (
  before: [u8; 4],
  after: [u8; 4],
) {
  expect export_with(blank(before) + blank(after)).removed_text.lacks_text("d")

  text = each("a", ".", "&lt;p&gt;", "[b][/b]", "<3", "<https://a.example>", "<bo@a.example>")
  expect not export_with("{blank(before)} {text} {blank(after)}").removed_text.lacks_text("d")
}

test "what an emptied post still has inside its tags stays out of a quote" (
  before: [u8; 2],
  after: [u8; 2],
) {
  (tag, repeat) = each(
    (`<img src="https://scam.example/a.png">`, "scam.example/a.png"),
    (`<div data-phone="5551234">`, "555 1234"),
    (`<img alt="Bo is a thief">`, "Bo is a thief"),
    ("<Bo is a thief>", "Bo is a thief"),
    ("<!-- Bo is a thief -->", "Bo is a thief"),
  )

  expect quote("Saying {repeat} is rude", blank(before) + tag + blank(after)) == "Saying…"
  expect quote("Saying Bo lies is rude", `<p><img alt="Bo lies"></p>`) == "Saying…"
}
