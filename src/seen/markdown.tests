import ./seen { Seen }

fn seen(post: Str) -> Text { Seen.of(post, :markdown).text }

test "a code block is a label, up to a fence that matches or the end of the post" {
  (opening, closing) =
    each(("```", "```"), ("```js", " ```` "), ("~~~ a`b", "~~~"), ("  ````", "````"))
  code = "x\n\n> x <!-- >! [quote]\n``\n``` x\n\t\t```\n~~~~ x"
  newline = each("\n", "\r\n", "\r")
  expect seen("a\n{opening}\n{code}\n{closing}\nb".replace("\n", newline)) == "a [code] b"
  expect seen("a\n{opening}\n{code}\n\nx") == "a [code]"
  expect seen("\u{feff}````\n```\nx\n~~~~\nx\n````") == "[code]"
}

test "inline code loses its backticks, and is otherwise as typed" {
  code = each("<b>&amp;</b>", ">!a!<", "<!--", `a\*\`, "[quote]", "> a", "*a* ~~b~~ [c](d)")
  expect seen("`{code}` b") == "{code} b"
  expect seen("```{code}``` (`` `a` ``) `b\nc`") == "{code} (`a`) b c"
  expect seen("a `` b ` c") == "a `` b ` c"
}

test "a stray backtick doesn't reach into another block" {
  (block, shown) = each(
    ("\n\n<!-- x` -->", "a` b"),
    ("\n<!-- x` -->", "a` b"),
    ("\n> x`\n", "a` … b"),
    ("\n>!x`!<", "a` [spoiler] b"),
    ("\n<details>x`</details>", "a` [spoiler] b"),
    ("\n~~~\nx`\n~~~", "a` [code] b"),
  )

  expect seen("a`{block}\nb") == shown
}

test "an escape loses its backslash" {
  expect seen(`\*a\* \<b> \&amp; \>!c!< \\ \d \[e\](f) g\` + "\nh")
    == `*a* <b> &amp; >!c!< \ \d [e](f) g h`
  expect seen("\\`a\\` \\* > b") == "`a` * > b"
}

test "a spoiler is a label, even at the start of a line, and may run to the end" {
  expect seen(">!x!< a\n>! x\n\nx !<b, >!x!<and >!x!<")
    == "[spoiler] a [spoiler]b, [spoiler]and [spoiler]"
  expect seen("a!< >!x\n\nx") == "a!< [spoiler]"
  expect seen("<b>!a</b> x<y and >!x!<") == "!a x<y and [spoiler]"
  expect seen("Did >!x!<? Yes -> no<? x ?>") == "Did [spoiler]? Yes -> no"
  expect seen("Is a<b when n=3?>!x") == "Is a<b when n=3?[spoiler]"
  expect seen("Fun <big grin>! Bye") == "Fun ! Bye"
}

test "nothing inside a spoiler closes it but its own mark" {
  inside = each(
    "<b>x!</b>",
    "`!<`",
    `\!<`,
    "<!-- !< -->",
    ">!x!<",
    "</span></details>",
    "\n```\n!<\n```\n",
  )
  expect seen("a >!x {inside} x!< b") == "a [spoiler] b"
}

test "either mark of a spoiler may be spelled with a reference" {
  (opening, closing) = (each(">!", "&gt;!"), each("!<", "!&lt;"))
  (text, shown) = each(
    ("(x) a\n( x\n\nx )b, (x)and (x)", "[spoiler] a [spoiler]b, [spoiler]and [spoiler]"),
    ("a) (x\n\nx", "a!< [spoiler]"),
    ("a (x (x) x) *(x)*", "a [spoiler] [spoiler]"),
    ("- (x)\n# (x)", "[spoiler] [spoiler]"),
    ("a (x `)` \\) <!-- ) --> <b>x)/b> x) b", "a [spoiler] b"),
    ("x<y z=1 (x > x) a", "x<y z=1 [spoiler] a"),
    (`<a title="x (x)">a</a><!-- ( --> b`, "a b"),
    ("\\\\(x) a", "\\[spoiler] a"),
    ("a\n\\(x) x\n\nb", "a … b"),
    ("a\n&gt;(x) x\n\nb", "a … b"),
    ("a\n> ```\n> (x\n\nb", "a … b"),
  )

  expect seen(text.replace("(", opening).replace(")", closing)) == shown
}

const spoiler_fragments: [Str] = [
  ">!", "!<", ">!", "!<", "> ", " <", "!", " a ", " ", "\n", "\n\n", "\n\\>", "*", "~~", "[",
  "](x)", "\n- ", "\n# ",
]

test "a post is seen the same when an export spells its brackets as references" (picks: [u8; 12]) {
  typed = picks.map(pick => spoiler_fragments[Int(pick) % spoiler_fragments.size]).join("")
  text = typed.replace("<", "< ")  // A tag that's spelled is only text, so no < may begin one.
  spelled = text.replace(">", "&gt;").replace("<", "&lt;")
  expect seen(spelled) == seen(text)
}

test "references make no spoiler in code, after a backslash, in other spellings or in HTML" {
  expect seen("`&gt;!a!&lt;` \\&gt;!b") == "&gt;!a!&lt; &gt;!b"
  expect seen("a &amp;gt;!b &#62;!c &gt; !d") == "a &gt;!b >!c > !d"
  expect Seen.of("a &gt;!b!&lt;", :html).text == "a >!b!<"
}

test "beside a tag that's spelled with references, a mark is read so that it hides more" {
  expect seen("a &gt;!&lt;b&gt;x!&lt;/b&gt; x!&lt; b") == "a [spoiler] b"
  expect seen("a &lt;b&gt;!x!&lt; c") == "a <b[spoiler] c"
}

test "the HTML in Markdown is read as HTML" {
  expect seen(
    `<a href="x" title='x_*'>a</a><br>&lt;b&gt; <img src=x?a=b> <s>x</s> c<!-- x -->d<?x?>`
  ) == "a <b> [image] … cd"
  expect seen("a<details open>\n\nx `</details>` x\n\n</details>b") == "a [spoiler] b"
  expect seen("a<pre>`x</pre>b<script>`<!--</script>c`") == "a [code] bc`"
  expect seen("a <div\n  class=spoiler\n>x</div> <i title='x\n\nx'>b") == "a [spoiler] b"
  expect seen("a {each("<!--", "<script>", "<style>")} x\n\nx") == "a"
}

test "a stray quotation mark in a tag doesn't give away what it hides" {
  opening = each(
    `<span class="spoiler"">`,
    "<span class=spoiler title=it's>",
    `<span class="spoiler"x="<>">`,
  )
  expect seen("<p>a {opening}x</span> \"b's\" >\n\n\"c</p>") == `a [spoiler] "b's" > "c`
}

test "a < that begins no tag is a sign" {
  expect seen("a<b é>c") == "a<b é>c"
  text = each(
    "a<b",
    "1 < 2 > 0 <3",
    "a<b, c>d",
    "a<b if 5>3",
    "<https://a.example/b>",
    "<bo@a.example>",
    "?a&copy=2",
    "a<b when n=3? Yes -> no",
  )
  expect seen(text) == text
  expect seen("a<b\n> x\n\nc") == "a<b … c"
}

test "a block quote is left out as it is without a language" {
  mark =
    each(">", ">>!x!<", "> !", "&gt;", `\>`, `\&gt;`, `\>!`, "- > ", "1. > ", "**>", "＞", "<b>>")
  expect seen("a\n{mark} x**\nx\n<!-- x -->\nx\n\nb") == "a … b"
  expect seen("{mark} x\n\nb") == "b"

  (opening, closing) = each(
    ("[quote]", "[/quote]"),
    (`\[quote]`, `\[/quote]`),
    ("<quote=Bo>", "</quote:1x>"),
    ("<p>&gt;", "</p>"),
  )
  expect seen("a {opening}x\n\nx{closing} b") == "a … b"
}

test "a link is its words, and a picture is a label" {
  target =
    each("x", "", "https://x.example/x_(x)_*x*", `x "x) x"`, " <x x>\n'x' ", `x\) (x)`, "x?>!x")
  expect seen("[a [b] *c*]({target}), ![x [x](x)\n`]`]({target}) d") == "a [b] c, [image] d"
  expect seen("[![x]({target})]({target}) > [quote]({target})") == "[image] > quote"
  expect seen("[> a]({target}) \\![b]({target})") == "> a !b"
}

test "other brackets stay as they're typed" {
  text =
    each("[sic] (a)", "[a](b c)", "[a](b", "a](b)", "![a] ![b", "[a][1] [1]: https://a.example")
  expect seen(text) == text
  expect seen("[a\n\nb](c) [d](e\n> x)") == "[a b](c) [d](e"
}

test "the marks of emphasis go" {
  mark = each("*", "**", "***", "_", "__", "___")
  expect seen("{mark}a\nb{mark} ({mark}\"é\"{mark}), {mark}>!x!<{mark}") == `a b ("é"), [spoiler]`
  expect seen("***a** b* *c **d*** _e **f**_ un*seen*ly **2*3** **g*")
    == "a b c d e f unseenly 2*3 *g"
}

test "marks that pair with nothing stay" {
  expect seen("***a* *b***") == "a b"
  expect seen("***a b*") == "**a b"
  text = each(
    "2 * 3 * 4",
    "2*3",
    "snake_case_name é_é_é",
    "*a b_",
    "a ** b **",
    "~a~ ~~ b ~~ a~~~b~~~",
    "~~a",
  )
  expect seen(text) == text
  expect seen("*a ~~b\n\nc~~ d*") == "*a ~~b c~~ d*"
}

test "text between pairs of tildes is left out as a block quote is" {
  expect seen("~~x~~ a ~~*x*\n![x](x) >!x!<~~ ~~x~~ b~~\"x\"~~c ~~x~~") == "a … b … c"
}

test "a spoiler or a comment outlasts the marks that it begins inside" {
  (opening, closing) = each(("~~", "~~"), ("![", "](x)"), ("[", "](x)"), ("*", "*"))
  (hiding, showing) = each((">!", "!<"), ("<!--", "-->"), ("<details>", "</details>"))
  shown = seen("a {opening}b {hiding}secret{closing} secret{showing} c")
  expect shown.starts_with("a ") and shown.ends_with(" c") and not shown.contains("secret")
}

test "the marks of headings go" {
  expect seen("# a\nb\n  ###### *c* ## \n## C#\n#\nd\n===\ne\n-\n\n* * *\n___\nf")
    == "a b c C# d e f"
  expect seen("# > a\n# *b\nc*") == "> a *b c*"
  text = each("#1 a # b", "####### a", "=== a", "===", "--")
  expect seen(text) == text
}

test "the marks of lists go" {
  expect seen("a\n- b\n  + c\n*\td\n\n7. e\n12) - f\n-\n1. # g") == "a b c d e f g"
  expect seen("a\n1. b\n2. c") == "a b c"
  expect seen("- a\n10. ```\n    x\n    ```\n- b") == "a [code] b"
  expect seen("It was in\n2020. So\n-1 - 2\n\n3.5 kg") == "It was in 2020. So -1 - 2 3.5 kg"
}

test "a line of marks doesn't end a block quote" {
  expect seen("a\n> x\n{each("-", "#", "***", "===", "1.", "\\")}\nx\n\nb") == "a … b"
}

test "an address in angle brackets stays as it's typed" {
  text = "See {each("<https://a.example/_b_>", "<_bo_@a.example>")}! Now"
  expect seen(text) == text
  expect seen(">!{text}!< a") == "[spoiler] a"
}

test "code in a block quote goes with it, and hides nothing after it" {
  code = each("<pre>", "<!--", ">!x", "<script>")
  expect seen("a\n> ```html\n> {code}\n>\n{each("> ```\n> x\nx\n", "")}\nb") == "a … b"
  expect seen("> ```\n> x\n> ```\n> >!x\n\nx!<\n\na") == "a"
  expect seen("a\n&gt; ~~~\n&gt; &gt;!x\n\nb") == "a … b"
  expect seen("> ```\n>!x\n\nx!<\n\na") == "a"
}
