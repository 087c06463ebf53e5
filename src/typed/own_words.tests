expect of("  One\ttwo\r\n\r\nthree > 2 ") == "One two three > 2"
expect of(each("", " \n", "> only a quote")) == ""

test "a Markdown quote is left out, as far as the next blank line" {
  mark = each(">", " >> ", "&gt; ", `\> `, "- > ", "1. > ", "\u{a0}>")
  newline = each("\n", "\r\n", "\r")
  expect of("{mark}theirs\nstill theirs\n\nMine".replace("\n", newline)) == "Mine"
  expect of("Mine\n{mark}theirs\n\nand mine".replace("\n", newline)) == "Mine … and mine"
}

test "a mark counts in any list, in emphasis and after invisible characters" {
  invisible = each("", "\u{feff}", "<i>\u{200b}")
  list = each("", "\u{feff}* ", "+\t", "12) ", "1.", "- 2. ", "**")
  expect of("{list}{invisible}> theirs\n\nMine") == "Mine"
}

test "a quote in tags is left out, however it's nested" {
  expect of("[QUOTE=bo]a\n\n[quote]b[/quote]c[/QUOTE]Mine") == "Mine"
  expect of(`Mine<blockquote class="x">é</blockquote>and mine`) == "Mine … and mine"
  expect of("> a [quote]b[/quote] c\n\nMine") == "Mine"
  expect of("The [quoted] price") == "The [quoted] price"
}

test "a quote that lacks one of its tags reaches that end of the post" {
  expect of("Mine [quote]theirs") == "Mine"
  expect of("theirs[/quote] Mine") == "Mine"
}

test "a quote's tags count however they're spelled, together or alone" {
  (opening, closing) = each(
    ("[quote:1x2]", "[/quote:1x2]"),
    (`[quote="Bo":1x2]`, "[/QUOTE:1x2]"),
    ("[quote name=Bo]", "[/quote ]"),
    ("[quote\tname=Bo]", "[/quote]"),
    ("[quote\nname=Bo]", "[/quote]"),
    ("<BLOCKQUOTE\ncite=x>", "</blockquote\n>"),
  )

  expect of("Mine {opening}theirs{closing} and mine") == "Mine … and mine"
  expect of("Mine {opening}theirs") == "Mine"
  expect of("theirs{closing} Mine") == "Mine"
}

test "either name makes a quote in either kind of bracket" {
  name = each("quote", "QUOTE", "blockquote")
  (left, right) = each(("[", "]"), ("<", ">"))
  opening = "{left}{name}{each("", " author=Bo", "=Bo")}{right}"
  closing = "{left}/{name}{right}"
  expect of("Mine {opening}theirs{closing} and mine") == "Mine … and mine"
  expect of("Mine {opening}theirs") == "Mine"
  expect of("theirs{closing} Mine") == "Mine"
}

test "what only begins like a closing tag doesn't end a quote" {
  almost = each("[/quoted]", "[/quote me]", "[/quote", "</blockquotes>", "</blockquote]")
  expect of("[quote]theirs{almost} still theirs[/quote]Mine") == "Mine"
}

test "a marked paragraph of HTML is left out" {
  expect of("<p>&gt; a</p>\n<p>&gt; b</p>\n<p>Mine</p>") == "<p>Mine</p>"
  expect of("<p>Mine</p>&gt; a<p>and mine") == "<p>Mine</p> … <p>and mine"
  expect of("Mine<br>&gt; a<br>b<p>and mine") == "Mine … <p>and mine"
  expect of("<p>&gt; a [quote]b[/quote] c</p>Mine") == "Mine"
  expect of(each("<i>&gt; a</i>", "&#62; a") + "\n\nMine") == "Mine"
}

test "a Markdown quote among tags still ends at a blank line" {
  expect of("<p>Mine</p>\n> a\n\nand mine") == "<p>Mine</p> … and mine"
}

test "a > elsewhere in HTML isn't a mark" {
  text = each(
    "<p>5 &gt; 3</p>",
    "<p>&amp;gt; is its name",
    "<p><code>&gt;=</code> compares",
    "<pre>&gt; make tea</pre>",
    "<td>&gt; 5 kg</td>",
    "<li>&gt; 5 kg</li>",
  )

  expect of(text) == text
}

table Inner       | written: Str {
  word            | " theirs "
  next_line       | "\ntheirs "
  bbcode          | "[quote]theirs[/quote]"
  bbcode_line     | "\n[quote]theirs\n\ntheirs[/quote] "
  html            | "<blockquote>theirs</blockquote>"
  stray_bbcode    | "[/quote]"
  stray_html_line | "\r\n</blockquote>"
}

test "no other quote inside a marked one can end it early" (inside: [Inner; 4]) {
  (opening, closing) =
    each(("> ", "\n\n"), ("> theirs\n<p>&gt; theirs</p>", "\n \n"), ("<p>&gt; ", "</p>"))

  quoted = inside.map(inner => inner.written).join(each("", "\ntheirs"))
  has_stray_tag = inside.any(inner => inner is :stray_bbcode | :stray_html_line)
  expect of("Mine\n\n{opening}theirs{quoted}\ntheirs{closing}and mine")
    == if has_stray_tag { "and mine" } else { "Mine … and mine" }
}

test "nothing that an author types is taken for the place of a quote" {
  expect of("…\nMine\n…") == "… Mine …"
  expect of("Mine\r\u{c}\rand\u{c}mine") == "Mine and mine"
}

// Where a line begins for a reader, and what then ends a block quote.
table Block | before: Str              | after: Str {
  line      | "Mine\n"                 | "\n\n"
  italic    | "Mine\n<i>"              | "</i>\n\n"
  paragraph | "Mine<p>"                | "</p>"
  broken    | "<p>Mine<br>"            | "</p>"
  rule      | "Mine<hr>"               | "<p>"
  heading   | "Mine<h2>"               | "</h2><p>"
  headed    | "<h2>Mine</h2>"          | "<p>"
  listed    | "<ul><li>Mine</li></ul>" | "<p>"
  coded     | "<pre>Mine</pre>"        | "<div>"
  centered  | "Mine[center]"           | "[/center]<p>"
}

const leads: [Str] = ["", " ", "*", "**", "_", "- ", "1. ", "&nbsp;", "<b>", "<b>*", "* <b>2) "]
const marks: [Str] = [">", "&gt;", "&#62;", `\>`, "＞"]

test "any mark begins a block quote, after any lead and wherever a line begins" {
  for block in Block.all {
    for lead in leads {
      for mark in marks {
        own = of("{block.before}{lead}{mark} theirs{block.after}and mine")
        expect own.contains("Mine") and own.ends_with("and mine") and not own.contains("theirs")

        sign = "{block.before}{lead}5 {mark} 3{block.after}and mine"
        expect of(sign) == unicode.words(sign).join(" ")
      }
    }
  }
}
