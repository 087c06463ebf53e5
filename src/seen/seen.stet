// What a reader saw of a post's own words, as plain text on one line. This needs the post's
// language. `pieces` or `markdown` splits the post, `outline` writes what those pieces showed,
// `own_words` takes the block quotes out of that, and what's left is read here.
import html
import ../posts { Language }
import ../typed/own_words
import ../typed/readings { Marked }
import ../typed/tags { Tag }
import ./markdown
import ./markdown_blocks
import ./outline { Cue }
import ./pieces { Element, Piece, Role }

pub type Seen {
  pub readonly text: Text = "",

  // Its labels, and a boundary for each tag that was inside a word, or was a <q>.
  tags: List<Tag> = [],
  pending: Break = :joined,
}

// What comes before the next character. If several do, the last of these is written. A gap is
// where words were left out.
type Break = joined | tag | space | gap

const ellipsis = " … "

pub fn Seen.of(post: Str, language: Language) -> Seen { Seen.of_own(pieces_of(post, language)) }

// Returns all that a reader could see of a removed post, as plain text with no labels: its own
// words and the whole post, each also with what a quote would leave out.
pub fn versions(post: Str, language: Language) -> List<Text> {
  typed = pieces_of(post, language)

  // A list in a block quote is read as one only without the quote's marks.
  unquoted = if language == :markdown {
    markdown_blocks.without_quote_marks(post)
  } else {
    copy post
  }

  whole = if unquoted == post { copy typed } else { pieces_of(unquoted, language) }

  var found = List<Text>()
  for all in openings(typed) { found.push_unique(Seen.of_own(all).unbroken()) }
  for all in openings(whole) {
    found.push_unique(Seen.of_outline(outline.of(all)).unbroken())
  }

  found
}

fn pieces_of(post: Str, language: Language) -> List<Piece> {
  match language {
    :markdown => markdown.pieces_of(post)

    // The post begins a paragraph, so a block quote there ends where the paragraph does.
    :html => pieces.of_html("<p>{post}")
  }
}

// Returns the post, then the same with its spoilers and code shown, and then its struck words too.
fn openings(take post: List<Piece>) -> List<List<Piece>> {
  opened = with_plain(post, role => role is :spoiler | :code)
  unstruck = with_plain(opened, role => role == :struck)
  var all: List<List<Piece>> = [post, opened, unstruck]
  all.dedup()
  all
}

fn with_plain(post: [Piece], is_shown: fn(Role) -> Bool) -> List<Piece> {
  post.map(piece => match piece {
    :start(element) if is_shown(element.role) => :start(Element { ..element, role: :plain })
    else => piece
  })
}

fn Seen.of_own(post: [Piece]) -> Seen {
  Seen.of_outline(own_words.of(outline.of(post), ellipsis: Cue.gap.written))
}

fn Seen.of_outline(source: Str) -> Seen {
  var seen = Seen {}
  for at, part in source.split('<').list() {
    (tag, text) = if at == 0 { ("", some(part)) } else { part.cut('>') }
    cue = Cue.of_tag(tag)
    match cue {
      some(:gap | :struck_start | :struck_end) => seen.add_break(:gap)
      some(:image) => seen.add_label("[image]")
      some(:code) => seen.add_label("[code]")
      some(:spoiler) => seen.add_label("[spoiler]")
      some(:quotation) => seen.add_boundary("q")
      some(:nothing | :markdown_mark) => seen.add_break(:tag)
      none => seen.add_break(if outline.breaks_line(tag.trim_chars("/")) { :space } else { :tag })
    }

    if cue != :struck_start {
      seen.add_text(html.unescape(text else panic("an outline's tags are whole")))
    }
  }

  seen
}

fn Seen.add_text(edit self, text: Str) {
  for c in text.chars {
    if c.is_space() {
      @add_break(:space)
    } else {
      @write_break()
      @text.push_char(c)
    }
  }
}

fn Seen.add_label(edit self, label: Str) {
  @write_break()
  start = @text.size
  @text.add(label)
  @tags.push(Tag { kind: :label, start, name_end: @text.size, end: @text.size })
}

fn Seen.add_break(edit self, kind: Break) {
  if Int(kind) > Int(@pending) { @pending = kind }
}

fn Seen.write_break(edit self) {
  if not @text.is_empty() {
    match @pending {
      :joined => {}
      :tag => @add_boundary("")
      :space => @text.add(" ")
      :gap => @text.add(ellipsis)
    }
  }

  @pending = :joined
}

fn Seen.add_boundary(edit self, name: Str) {
  at = @text.size
  @tags.push(Tag { kind: :boundary, start: at, name_end: at, end: at, name })
}

// The text, in which nothing is markup, and where its tags were. One may have parted two words.
pub fn Seen.marked(self) -> Marked { Marked.of_plain(@text, @tags) }

// The text with asterisks in place of its labels. They're read both as a break and as nothing.
pub fn Seen.without_labels(self) -> Text {
  var text = ""
  for tag in @tags {
    text.add(@text[text.size..tag.start])
    text.add("*".repeat(tag.end - tag.start))
  }

  text + @text[text.size..]
}

// The same without its ellipses, which would part a number.
fn Seen.unbroken(self) -> Text { @without_labels().replace(ellipsis, " ") }
