import html
import ./layout
import ./samples { hidden, visible }

// Each note, after the id of the post that it's added to.
fn notes(posts: [Post], promote_at: layout.BranchSize = 5) -> List<Text> {
  tree = Tree.of(posts)
  places = layout.arrange(tree, promote_at, :branch)
  var found = List<Text>()
  for at, context in contexts("d", tree, places, `/{post}`, RemovedText.new(), none) {
    if context is some(note) {
      found.push("{tree.nodes[places[at].node].post.id} {note.markdown()}")
    }
  }

  found
}

test "a chain of answers needs no notes, and nor does a flat thread" {
  expect notes([visible("a"), visible("b", "a"), visible("c", "b"), visible("d", "c")]) == []
  expect notes([visible("a"), visible("b", "a"), visible("c", "a"), visible("d", "a")]) == []
}

test "a reply gets a note when another conversation comes between it and its parent" {
  expect notes([
    visible("a"),
    visible("b", "a"),
    visible("c", "b"),
    visible("d", "b"),
    visible("e", "a"),
    visible("f", "a"),
  ]) == ["d > In reply to [B](/b): “Some words”", "e > In reply to [A](/a): “Some words”"]
}

test "a note doesn't name the author of a removed post, and a placeholder gets no note" {
  expect notes([
    visible("a"),
    hidden("b", "a"),
    visible("c", "b"),
    visible("d", "b"),
    hidden("e", "b"),
    visible("f", "e"),
  ]) == ["d > In reply to [a removed post](/b)"]
}

test "a promoted branch links back, even from right below its parent or to a removed post" {
  expect notes([visible("a"), visible("b", "a"), visible("c", "a")], promote_at: 1)
    == ["c > Branched from [A](/a): “Some words”"]
  expect notes([hidden("a"), visible("b", "a"), visible("c", "a")], promote_at: 1)
    == ["c > Branched from [a removed post](/a)"]
}

test "a quote can't add markup, or repeat what its post quoted from a removed one" {
  expect notes([
    hidden("a"),
    visible("b", "a", text: `[Don't](x) say "that"`),
    visible("c", "b"),
    visible("d", "b"),
  ]) == [`d > In reply to [B](/b): “\[Don't\](x) say…”`]
}

expect escape("x](/evil)\n\n<b>é*") == `x\](/evil) \<b\>é\*`

// Reads the link at the start of some Markdown, and returns its text and its address.
fn read_link(markdown: Str) -> (Text, Text)? {
  inside = try markdown.strip_prefix("[")
  var shown = "", is_escaped = false
  for (at, c) in unicode.char_indices(inside) {
    if is_escaped or c is not '\\' | '[' | ']' | '`' | '<' {
      shown.push_char(c)
      is_escaped = false
    } else if c == '\\' {
      is_escaped = true
    } else {
      (address, some(_)) = (try inside[at..].strip_prefix("](")).cut(')') else return none
      if address.bytes.any(byte => byte <= ' ' or byte is '(' | '<' | '\\') { return none }
      return (shown, address)
    }
  }

  none
}

// Drawn text seldom has the marks that matter in Markdown or HTML.
table Mark     | written: Str {
  backslash    | "\\"
  opening      | "["
  closing      | "](/evil)"
  parenthesis  | ")"
  code         | "`"
  comment      | "<!--"
  blank_line   | "\n\n"
  return_only  | "\r"
  attribute    | `" onclick="`
  tag          | "</a><b>"
  reference    | "&lt;"
  pattern_hole | `{post}`
}

data Awkward { text: Text, marks: [Mark; 2] }

fn Awkward.written(self) -> Text { "{@marks[0].written}{@text}{@marks[1].written}" }

test "no name, quote or id can break a note's line or its link" (
  author: Awkward,
  quote: Awkward,
  id: Awkward,
) {
  link = links.link(`/{discussion}/{post}`, id.written(), id.written())
  source = Citation { post: id.written(), link, author: author.written(), quote: quote.written() }
  note = Context { relation: :branched_from, source }.markdown()
  expect not note.has('\n') and not note.has('\r')

  (shown, address) = read_link(note.trim_prefix("> Branched from ")) else panic("no link: {note}")
  name = if is_unnamed(author.written()) { "an unnamed author" } else { author.written() }
  expect unicode.words(shown) == unicode.words(name)
  expect address.split('/').filter_map(part => part.percent_decode())
    == ["", id.written(), id.written()]
}

test "nor can any character that --link accepts" {
  for code in 0..256 {
    pattern = links.Pattern.of("/a{Char(u8(code))}b/\{post}") else continue
    source = Citation { post: "1", link: links.link(pattern, "d", "1"), author: "Ann" }
    note = Context { relation: :branched_from, source }.markdown()
    expect read_link(note.trim_prefix("> Branched from ")) == ("Ann", source.link)
  }
}

test "a note in HTML has the same words, and escapes four characters" {
  source = Citation { post: "3", link: "/c?d='&p=3", author: "<B*o>\n\"", quote: "Tea & it's [é]" }
  expect Context { relation: :in_reply_to, source }.written(:html)
    == `<blockquote><p>In reply to <a href="/c?d='&amp;p=3">&lt;B*o&gt; &quot;</a>: “Tea &amp; it's [é]”</p></blockquote>`

  (author, words) = each((some(" "), "an unnamed author"), (none, "a removed post"))
  bare = Citation { post: "3", link: "/3", author: author.map(name => copy name) }
  expect Context { relation: :branched_from, source: bare }.written(:html)
    == "<blockquote><p>Branched from <a href=\"/3\">{words}</a></p></blockquote>"
}

test "a browser finds a note's three elements and no others, whatever its name, quote or id" (
  author: Awkward,
  quote: Awkward,
  id: Awkward,
) {
  link = links.link(`/?d={discussion}&copy={post}`, id.written(), id.written())
  source = Citation { post: id.written(), link, author: author.written(), quote: quote.written() }
  note = Context { relation: :in_reply_to, source }.written(:html)
  expect not note.has('\n') and not note.has('\r')

  var read = ""
  for token in html.tokens(note) {
    read.add(match token {
      :start(tag) => "({tag.name}{tag.attributes.map(((key, value)) => " {key}={value}").join("")})"
      :end(closed) => "(/{closed})"
      :text(text) => text
      :comment(_) => "(comment)"
    })
  }

  name = if is_unnamed(author.written()) { "an unnamed author" } else { author.written() }
  words = [name, quote.written()].map(text => unicode.words(text).join(" ").replace("\u{0}", ""))
  expect read
    == "(blockquote)(p)In reply to (a href={link}){words[0]}(/a): “{words[1]}”(/p)(/blockquote)"
}

table Blank | written: Str {
  absent    | ""
  space     | " "
  new_line  | "\n"
  no_break  | "\u{a0}"
  wide      | "\u{3000}"
  null      | "\u{0}"
  control   | "\u{9f}"
  no_width  | "\u{200b}"
  reversal  | "\u{202e}"
  filler    | "\u{3164}"
  selector  | "\u{fe0f}"
  tag       | "\u{e0041}"
  braille   | "\u{2800}"
}

fn words_of_link(relation: Relation, author: Str) -> Text? {
  note = Context { relation, source: Citation { post: "1", link: "/1", author } }.markdown()
  read_link(note.trim_prefix("> {relation.label} "))?.0
}

test "a link has the author's name if any of it can be seen, and otherwise fixed words" (
  relation: Relation,
  blanks: [Blank; 3],
) {
  [first, second, third] = blanks.map(blank => blank.written) else panic("there are three")
  expect words_of_link(relation, "{first}{second}{third}") == "an unnamed author"

  name = "{first}{second}{each("A", "?", "*", "\u{2801}", "\u{301}", "茶")}{third}"
  expect words_of_link(relation, name) == unicode.words(name).join(" ")
}
