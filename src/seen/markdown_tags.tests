import unicode
import ./seen { Seen }

// Asks about the post's first <.
fn is_html(post: Str) -> Bool {
  TagFinder(post).begins_html(post.find_or_end('<'), post.find_bytes("\n\n") else post.size)
}

test "a comment is always one, and a tag has to be whole" {
  expect is_html(each("<!-- a", "<b>", "</b>", "<b and c>", "<?x?>", "<!DOCTYPE html>"))
  expect not is_html(
    each("<3>", "<b", "<b <i>", "<? Yes -> no", "<a href=x >!", "<a href=x &gt;! >")
  )
}

test "what looks like a comparison isn't a tag, unless it has a sign of being one" {
  rest = each(" n=3\n\n>", " n=3>!x!<", " and n=3>!x", " n=3 5>")
  expect not is_html("<b{rest}")
  expect is_html(each("<b{rest}</b>", "<img{rest}", "<b hidden{rest}", "<b href=x{rest}"))
}

test "even then, it needs a setting or only good names, and both if it runs past its paragraph" {
  expect is_html(each("<b n=3 5></b>", "<b and>!x!< </b>"))
  expect not is_html(each("<b 5></b>", "<b and\n\n></b>", "<b n=3 5\n\n></b>"))
}

test "a > before a ! is a spoiler's if the spoiler is closed, and the tag has more than a name" {
  expect is_html(each("<b>!x!<", "<b and>!x", "<b n=3>!x", "</b and>!x"))
  expect not is_html(each("<b and>!x!<", "</b and>!x!<", "</b\n\n>"))
}

// The letter after each < is also the name of an element.
const comparisons: [Str] = ["a<b", "x <y", "t<s", "i<p", "n<a", "1<?", "a</b"]

const clauses: [Str] = [
  "and n=3",
  "when n=3.",
  "n = 3?",
  "id=3,",
  `name="Bo"`,
  "it's hidden",
  "\nso",
  "\n\nSo",
]

// Each has a > that isn't a tag's.
table Sequel  | written: Str                 | shown: Str {
  next_line   | "\n> secret\n\n"             | " … "
  paragraph   | "\n\n> secret\n\n"           | " … "
  item        | "\n- > secret\n\n"           | " … "
  emphasized  | "\n\n**> secret**\n\n"       | " … "
  spelled     | "\n&gt; secret > secret\n\n" | " … "
  spoiler     | "\n>!secret!< "              | " [spoiler] "
  bracketed   | " (>!secret!<) "             | " ([spoiler]) "
  touching    | " too>!secret!< "            | " too[spoiler] "
  spelled_out | " (&gt;!x > secret!&lt;) "   | " ([spoiler]) "
  sign        | "\n\nBut b>2 "               | " But b>2 "
}

test "a comparison in Markdown is seen whole, and so is whatever follows it" (
  sign: u8,
  picks: [u8; 3],
  sequel: Sequel,
) {
  rest = picks.map(pick => clauses[Int(pick) % clauses.size]).join(" ")
  comparison = "If {comparisons[Int(sign) % comparisons.size]} or {rest}"
  expect Seen.of("{comparison}{sequel.written}{each("No", "<b>No</b>")}", :markdown).text
    == "{unicode.words(comparison).join(" ")}{sequel.shown}No"
}

test "but a tag is one wherever its > stands" {
  (opening, closing, shown) = each(
    (`<a href="/secret"`, "</a>", "a"),
    ("<a href=/secret", "", "a"),
    (`<x-y secret z="1"`, "</x-y>", "a"),
    ("<span hidden z=1", "</span>", ""),
    ("<span z class=spoiler", "", "[spoiler]"),
    ("<img ismap src=secret", "", "[image]a"),
  )

  expect Seen.of("{opening}{each("", "\n", "\n\n")}>a{closing}", :markdown).text == shown
  expect not Seen.of("{opening}>!{closing} >!x!<", :markdown).text.has('<')
}

expect Seen.of("<x-y secret z=1{each(" ", "\n\n")}/>a", :markdown).text == "a"
