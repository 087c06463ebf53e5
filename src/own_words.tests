expect of("  One\ttwo\r\n\r\nthree > 2 ") == "One two three > 2"
expect of(each("", " \n", "> only a quote")) == ""

test "a Markdown quote is left out, as far as the next blank line" {
  mark = each(">", " >> ", "&gt; ", "- > ", "1. > ", "\u{a0}>")
  newline = each("\n", "\r\n", "\r")
  expect of("{mark}theirs\nstill theirs\n\nMine".replace("\n", newline)) == "Mine"
  expect of("Mine\n{mark}theirs\n\nand mine".replace("\n", newline)) == "Mine … and mine"
}

test "a quote in tags is left out, however it's nested" {
  expect of("[QUOTE=bo]a\n\n[quote]b[/quote]c[/QUOTE]Mine") == "Mine"
  expect of(`Mine<blockquote class="x">é</blockquote>and mine`) == "Mine … and mine"
  expect of("> a [quote]b[/quote] c\n\nMine") == "Mine"
  expect of("The [quoted] price") == "The [quoted] price"
}

test "a quote that lacks one of its tags reaches that end of the post" {
  expect of("Mine [quote]theirs") == "Mine"
  expect of("theirs[/quote] Mine") == "Mine"
}
