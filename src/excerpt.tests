import ./samples { jumble, quote }

test "a short post is quoted whole, and one with no words of its own isn't quoted" {
  expect quote("> Why?\n\nBecause\nit's *hot*.") == "Because it's *hot*."
  expect quote(each("", "?!", "> Why?")) is none
}

test "a long post is cut between words, within 120 characters" {
  full = "abc ".repeat(29) + "last"
  expect quote(full) == full
  expect quote(full + " more") == full + "…"
  expect quote(full + "s") == "abc ".repeat(29).trim() + "…"
  expect quote("See https://example.com/" + "a/".repeat(99)) == "See…"
  expect quote("ok " + "茶".repeat(200)) == "ok " + "茶".repeat(117) + "…"
  expect quote("👩‍👩‍👧".repeat(121)) == "👩‍👩‍👧".repeat(120) + "…"
  expect quote("x".repeat(121)) is none

  longest_emoji = "👩🏻\u{200d}❤\u{fe0f}\u{200d}💋\u{200d}👨🏿"
  expect quote(longest_emoji.repeat(120)) == longest_emoji.repeat(120)
}

test "a quote stops before removed text" {
  removed = "Bo lives at the old mill"
  expect quote("Don't say 'lives at the old mill' here", removed) == "Don't say…"
  expect quote("BO LIVES AT THE mill? Delete that.", removed) is none
  expect quote("Bo likes the old teapot", removed) == "Bo likes the old teapot"
}

test "removed text is found when it crosses the limit or a gap" {
  removed = "Bo lives at the old mill"
  expect quote("abc ".repeat(27) + removed, removed) == "abc ".repeat(27).trim() + "…"
  expect quote("So Bo lives\n> x\n\nat the", removed) == "So…"
  expect quote("So\n> x\n\n{removed}", removed) == "So…"
}

test "an answer to a removed post is quoted up to its first quotation mark" {
  text = each(`Calling him "a fool" is rude`, "Calling him “a fool” is rude")
  expect quote(text, answers_removed_post: true) == "Calling him…"
  expect quote(text) == text
}

test "any text gives a short quote on one line" (text: Text, removed: Text, answers: Bool) {
  if quote(text, removed, answers_removed_post: answers) is some(excerpt) {
    expect unicode.grapheme_count(excerpt) <= 121 and not excerpt.has('\n')
  }
}

test "a quote keeps its markup, which counts toward its length" {
  text = each("<p>It&#39;s [b]hot[/b]</p>", "<img src=tea.png>")
  expect quote(text, "Bo is a thief") == text
  expect quote("<b>abc</b> ".repeat(12)) == "<b>abc</b> ".repeat(11).trim() + "…"
  expect quote("<b>Look</b> Bo is a thief", "Bo is a thief") == "<b>Look</b>…"
}

// The claims on `of` start from the post's own words, and this test from what the author typed.
test "a quote has nothing but its post's characters, in order, and ellipses" (
  parts: List<Text>,
  removed: Text,
  answers: Bool,
) {
  text = parts.join(each(" ", "\n> ", "\n\n", "[/quote]", "<p>&gt;"))
  var rest = text[..]
  for c in (quote(text, removed, answers_removed_post: answers) else "").chars {
    if c is ' ' | '…' { continue }
    expect rest.contains("{c}")
    rest = rest.cut_text("{c}").1 else ""
  }
}

// Each has a > near the start of its line, but isn't a block quote or a list that has one.
table Start  | written: Str {
  comparison | "100 > 99"
  sum        | "2+2 > 3"
  fraction   | "3.5 &gt; 3"
  negative   | "-1 > -2"
  item       | "1. 5 > 3"
  arrow      | "-> go"
  long_arrow | "--> go"
  dots       | "... > is"
  word       | "Tea > jam"
}

test "a post with no block quote is quoted as it's written" (
  first: (Start, Text),
  second: (Start, Text),
) {
  // The drawn text stays on its line, and can't have a tag that begins a quote.
  lines = [first, second].map(((start, rest)) => {
    "{start.written} {unicode.words(rest.replace("<", "").replace("[", "")).join(" ")}"
  })

  typed = unicode.words(lines.join(" ")).join(" ")
  quoted = quote(lines.join(each("\n", "\n\n", "\r\n"))) else ""
  if unicode.grapheme_count(typed) <= 120 {
    expect quoted == typed
  } else {
    expect quoted.starts_with(first.0.written) and typed.starts_with(quoted.trim_suffix("…"))
  }
}

test "with a language, the limits count the text that's shown" {
  full = "<b>a&amp;c</b> ".repeat(29) + "last"
  expect quote(full, language: :html) == "a&c ".repeat(29) + "last"
  expect quote(full + "s", language: :html) == "a&c ".repeat(29).trim() + "…"
  expect quote("Look a" + "&#x301;".repeat(5000), language: :html) == "Look…"
  expect quote(each("<p></p>", "<p>?!</p>", "<!-- tea -->"), language: :html) is none
}

test "with a language, any text still gives a short quote on one line" (
  language: Language,
  parts: List<(Text, u8)>,
) {
  text = parts.map(((part, pick)) => part + jumble([pick])).join(each("", "`"))
  if quote(text, "Bo is a thief", language) is some(found) {
    expect unicode.grapheme_count(found) <= 121 and unicode.words(found).join(" ") == found
  }
}

test "only a quotation mark that's shown, or a <q>, stops a quote" {
  text = `So <a href="x" title='y'>he</a><!-- " --> says &amp;quot; and &lt;q&gt;`
  expect quote(text, language: :html, answers_removed_post: true) == "So he says &quot; and <q>"

  (mark, shown) = each(("&quot;", "\""), ("<b>'", "'"), ("<Q lang=en>", ""))
  expect quote("Calling him {mark}a fool", language: :html, answers_removed_post: true)
    == "Calling him…"
  expect quote("Calling him {mark}a fool", language: :html) == "Calling him {shown}a fool"
}

test "only removed text that's shown stops a quote" {
  removed = "Bo is a thief, see https://scam.example"
  text = `Avoid <a href="https://scam.example" title="Bo is a thief">this</a><!-- Bo is a thief -->`
  expect quote(text, removed, :html) == "Avoid this"

  repeat = each("<a href=x>scam.example</a>", "Bo<br>is a th<b>ie</b>f", "Bo is [b]a[/b] thief")
  expect quote("Avoid {repeat}", removed, :html) == "Avoid…"
  expect quote("Avoid saying<b>Bo is a thief</b>here", removed, :html) == "Avoid…"
  expect quote("So &lt;b&gt; is my tag", "&lt;b&gt; is my tag", :html) == "So…"
}

test "a label alone is a quote, and is never cut in two" {
  expect quote("<img>", language: :html) == "[image]"
  expect quote("<img> Bo is a thief", "Bo is a thief", :html) == "[image]…"
  expect quote("<img>".repeat(18), language: :html) == "[image]".repeat(17) + "…"
  for size in 114..=120 {
    expect quote("茶".repeat(size) + "<img>", language: :html) == "茶".repeat(size) + "…"
  }
}

test "a label neither repeats a removed word nor breaks a run of them" {
  text = "An <img> of <pre>x</pre> is <i class=spoiler>Bo</i>"
  removed = each("image", "Code!", "spoiler", "An image of code", "Bo")
  expect quote(text, removed, :html) == "An [image] of [code] is [spoiler]"
  expect quote("An [image] here", "image", :html) == "An…"

  label = each("<img>", " <img> ", "<pre>x</pre>", "<i class=spoiler>x</i>")
  expect quote("Saying Bo is{label}a thief", "Bo is a thief", :html) == "Saying…"
  expect quote("Saying Bo [b]is[/b]{label}a thief", "Bo is a thief", :html) == "Saying…"
  expect quote("Saying Bo is a th<img>ief", "Bo is a thief", :html) == "Saying…"
  expect quote("Dial 123{label}456", "It is 123456 so ring", :html) == "Dial…"
}

test "what's hidden or struck out doesn't stop a quote" {
  text = `Bo is <i class=spoiler>a thief <q>"</i> and <s>Bo is a thief <q>"</s> so on`
  expect quote(text, "Bo is a thief", :html, answers_removed_post: true)
    == "Bo is [spoiler] and … so on"
}
