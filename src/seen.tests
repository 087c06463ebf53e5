fn of_html(post: Str) -> Text { Seen.of(post).text }

test "tags go, and leave a space if they break the line" {
  expect of_html(`<div class="md"><p>Use <a href="x>y" title='z'>it</a>.</p></div>`) == "Use it."
  expect of_html("t{each("<b>", "</SPAN>", "<o:p>", "<grin>", "<x y, z>", "</>", "<q>")}ea")
    == "tea"

  name = each("br", "P", "div", "li", "ul", "td", "tr", "table", "h2", "hr", "dd", "main")
  expect of_html("hot<{name}>tea</{name}>pot") == "hot tea pot"
}

test "a comment leaves nothing, nor does a tag that never ends" {
  expect of_html("t{each("<!-- a > <b> -->", "<!-->", "<?xml x?>", "<!DOCTYPE html>")}ea") == "tea"
  expect of_html("tea {each("<!-- a > b", `<a href="x> y`, "<img alt=x")}") == "tea"
}

test "character references are decoded once" {
  expect of_html("&lt;b&gt;it&#39;s&lt;/b&gt; &amp;lt; R&D") == "<b>it's</b> &lt; R&D"
  expect of_html("&am<b></b>p; &lt;#gap&gt; <#gap>") == "&amp; <#gap> <#gap>"
  expect of_html("&nbsp;a&#10;\r\n&#x2028;b ") == "a b"
}

test "in HTML, other markup is ordinary text" {
  text = "# *a* `b` ~~c~~ >!d!< [e](f.g) ![h](i.j) \\* [b]k[/b] 1 < 2 <3"
  expect of_html(text) == text
}

test "a block quote is left out, with an ellipsis only between words" {
  quote = each(
    "<blockquote><p>x</p></blockquote>",
    "<QUOTE=Bo>x</QUOTE>",
    "[quote]x[/quote]",
    "<p>&gt; x</p>",
  )
  expect of_html("<div>{quote}<p>a</p>{quote}<br>{quote}<p>b</p>{quote}</div>") == "a … b"
  expect of_html("x</blockquote>a<blockquote>x") == "a"
  expect of_html("<p>a</p>\n> x\n<!-- y -->\nx\n&nbsp;\nx\n\nb") == "a … b"
}

test "in HTML, a block quote that begins the post ends at the next p or div tag" {
  mark = each(">", "&gt;", "\n &gt;", "<i>&gt;", ">!")
  expect of_html("{mark} x\n\nx<br>x{each("<p>", "</p>", "<div>", "</div>")}a") == "a"
  expect of_html("{mark} x\n\nx") == ""
}

test "what a reader never saw doesn't begin or end a block quote" {
  expect of_html("a <!-- <blockquote>\n> --><i title='[quote]'\n>b") == "a b"
  expect of_html("a<blockquote>x<!-- </blockquote> -->x</blockquote>b") == "a … b"
}
