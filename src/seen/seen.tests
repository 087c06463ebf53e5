fn of_html(post: Str) -> Text { Seen.of(post, :html).text }

test "tags go, and leave a space if they break the line" {
  expect of_html(`<div class="md"><p>Use <a href="x>y" title='z'>it</a>.</p></div>`) == "Use it."
  expect of_html("t{each("<b>", "</SPAN>", "<o:p>", "<grin>", "<x y, z>", "</>", "<q>")}ea")
    == "tea"

  name = each("br", "P", "div", "li", "ul", "td", "tr", "table", "h2", "hr", "dd", "main")
  expect of_html("hot<{name}>tea</{name}>pot") == "hot tea pot"
}

test "a comment leaves nothing, nor does a tag that never ends" {
  expect of_html("t{each("<!-- a > <b> -->", "<!-->", "<?xml x?>", "<!DOCTYPE html>")}ea") == "tea"
  expect of_html("tea {each("<!-- a > b", `<a href="x> y`, "<img alt=x")}") == "tea"
}

test "character references are decoded once" {
  expect of_html("&lt;b&gt;it&#39;s&lt;/b&gt; &amp;lt; R&D") == "<b>it's</b> &lt; R&D"
  expect of_html("&am<b></b>p; &lt;#gap&gt; <#gap>") == "&amp; <#gap> <#gap>"
  expect of_html("&nbsp;a&#10;\r\n&#x2028;b ") == "a b"
}

test "in HTML, other markup is ordinary text" {
  text = "# *a* `b` ~~c~~ >!d!< [e](f.g) ![h](i.j) \\* [b]k[/b] 1 < 2 <3"
  expect of_html(text) == text
}

test "a block quote is left out, with an ellipsis only between words" {
  quote = each(
    "<blockquote><p>x</p></blockquote>",
    "<QUOTE=Bo>x</QUOTE>",
    "[quote]x[/quote]",
    "<p>&gt; x</p>",
  )
  expect of_html("<div>{quote}<p>a</p>{quote}<br>{quote}<p>b</p>{quote}</div>") == "a … b"
  expect of_html("x</blockquote>a<blockquote>x") == "a"
  expect of_html("<p>a</p>\n> x\n<!-- y -->\nx\n&nbsp;\nx\n\nb") == "a … b"
}

test "in HTML, a block quote that begins the post ends at the next p or div tag" {
  mark = each(">", "&gt;", "\n &gt;", "<i>&gt;", ">!")
  expect of_html("{mark} x\n\nx<br>x{each("<p>", "</p>", "<div>", "</div>")}a") == "a"
  expect of_html("{mark} x\n\nx") == ""
}

test "what a reader never saw doesn't begin or end a block quote" {
  expect of_html("a <!-- <blockquote>\n> --><i title='[quote]'\n>b") == "a b"
  expect of_html("a<blockquote>x<!-- </blockquote> -->x</blockquote>b") == "a … b"
}

test "a label stands for everything inside it" {
  expect of_html(`a<IMG src="x" alt="x">b<pre><code>x\n\n&gt; [quote]<img></code></pre>c`)
    == "a[image]b [code] c"
  expect of_html("a<details><summary>x</summary><details>x</details><pre>x</pre>x</details>b")
    == "a [spoiler] b"
  expect of_html("a <span class='md-SPOILER-text x'>x<span>x</span><s>x</s>x</span>, b")
    == "a [spoiler], b"
  expect of_html(`a <span class="spoiler" style="display:none">x</span> b`) == "a [spoiler] b"
  expect of_html("<span id=spoiler>a</span> <img class=spoiler> b") == "a [spoiler] b"

  name = each("div", "p", "pre", "blockquote")
  expect of_html("a<{name} class=spoiler>x</{name}>b") == "a [spoiler] b"
}

test "struck text is left out as a block quote is" {
  name = each("del", "S", "strike")
  struck = "<{name}>x\n\n[x]<p><img><q>x</q></p></{name}>"
  expect of_html("{struck} a {struck}<blockquote>x</blockquote>{struck} b {struck}") == "a … b"
  expect of_html("a</{name}> b <{name}>x<p>x") == "a b"
  expect of_html("a<p><{name}>&gt; x</{name}> x<p>b") == "a … b"
  expect of_html("a<p><{name}>x</{name}> &gt; b") == "a … > b"
}

test "what's unseen leaves nothing" {
  unseen = each(
    "<script>if (a<b) x('</p><!--')</script>",
    "<STYLE>p > x \{}</STYLE>",
    "<div hidden><div>x</div><img>x</div>",
    "<span style='display: none'>x</span>",
    "<b style='visibility:hidden'>x</b>",
    "<template><p>x</template>",
    "<video src=x>x</video>",
    "<svg><title/></svg>",
  )

  expect of_html("t{unseen}ea") == "tea"
}

test "code, a spoiler or anything unseen that's never closed runs to the end" {
  (opening, shown) = each(
    ("<pre>", "a [code]"),
    ("<details open>", "a [spoiler]"),
    ("<span class=spoiler/>", "a [spoiler]"),
    ("<script>", "a"),
    ("<style>", "a"),
  )

  expect of_html("<p>a {opening}x</p>\n\n<p>x<!-- </pre></details></span> -->x") == shown
}

test "a block quote keeps its labels out, and may begin after one" {
  expect of_html("<blockquote><img><pre>x</pre></blockquote>a") == "a"
  expect of_html("<pre>x</pre>&gt; x<p><img> &gt; x<p>a") == "[code] … a"
  expect of_html("<i class=spoiler>x</i> &gt; a") == "[spoiler] > a"
}

// `shown` is what README.md's table puts in a quote, or none if that's the words inside.
table Wrapper    | before: Str                           | after: Str            | shown: Str?   | language: Language {
  bare           | ""                                    | ""                    | none          | :html
  link           | `<a href="/secret" title='"secret"'>` | "</a>"                | none          | :html
  span           | "<span>"                              | "</span>"             | none          | :html
  custom         | "<x-secret secret>"                   | "</x-secret>"         | none          | :html
  code           | "<pre>"                               | "</pre>"              | " [code] "    | :html
  details        | "<details><summary>secret</summary>"  | "</details>"          | " [spoiler] " | :html
  classed        | `<span class="a spoilers">`           | "</span>"             | "[spoiler]"   | :html
  struck         | "<del>"                               | "</del>"              | " … "         | :html
  quoted         | "<blockquote>"                        | "</blockquote>"       | " … "         | :html
  hidden         | "<span hidden>"                       | "</span>"             | ""            | :html
  marked_link    | "["                                   | `](/secret "secret")` | none          | :markdown
  marked_picture | "!["                                  | "](secret.png)"       | "[image]"     | :markdown
  marked_spoiler | ">!"                                  | "!<"                  | "[spoiler]"   | :markdown
  spelled        | "&gt;!"                               | "!&lt;"               | "[spoiler]"   | :markdown
  bold           | "**"                                  | "**"                  | none          | :markdown
  marked_struck  | "~~"                                  | "~~"                  | " … "         | :markdown
}

// These can't hold another element.
table Leaf | written: Str                          | shown: Str {
  word     | "é&amp;"                              | "é&"
  comment  | "<!-- secret > </span> !< -->"        | ""
  picture  | `<img alt="secret > secret">`         | "[image]"
  script   | "<script>'</details>secret'</script>" | ""
}

data Nest { elements: [Wrapper; 3], leaf: Leaf }

// Returns the nest as it's typed, and as it's seen. Each element has a word at either end.
fn Nest.written(self, language: Language) -> (Text, Text) {
  var typed = copy @leaf.written, shown = copy @leaf.shown
  for element in @elements {
    if element.language == :markdown and language == :html { continue }
    typed = "{element.before}a {typed} b{element.after}"
    shown = if element.shown is some(fixed) { copy fixed } else { "a {shown} b" }
  }

  (typed, shown)
}

test "a post is seen as README.md's table says, however its elements are nested" (
  language: Language,
  nests: [Nest; 3],
) {
  parts = nests.map(nest => nest.written(language))
  typed = parts.map(part => copy part.0).join(" and ")
  expected = "So {parts.map(part => copy part.1).join(" and ")} on".words().list().join(" ")
  expect Seen.of("So {typed} on", language).text == expected
}

const quote_fragments: [Str] = [
  " ",
  "\n",
  "\n\n",
  "> ",
  "&gt; ",
  `\> `,
  "<p>",
  "</p>",
  "<div>",
  "<br>",
  "<li>",
  "<b>",
  "<code>",
  "<!-- c -->",
  "<img>",
  "\n- ",
  "\n# ",
  "<blockquote>",
  "</blockquote>",
  "[quote]",
  "[/quote]",
  "[center]",
  "word",
  "word",
]

test "the same words are in block quotes with a language as without one" (picks: [u8; 10]) {
  var text = "Mine\n"
  for at, pick in picks {
    text.add(quote_fragments[Int(pick) % quote_fragments.size].replace("word", " word{at} "))
  }

  expected = own_words.of(text).words().filter(word => word.starts_with("word"))
  seen = Seen.of(text, each(Language.all))
  expect seen.text.words().filter(word => word.starts_with("word")) == expected
}
