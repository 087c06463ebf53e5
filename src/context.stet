// The note that's added above a post to say what it answers.
import unicode
import ./excerpt
import ./layout { Place }
import ./links
import ./posts { Language, Post }
import ./removed_text { RemovedText }
import ./tree { Tree }

pub data Context { relation: Relation, source: Citation }

pub table Relation | label: Str {
  in_reply_to      | "In reply to"
  branched_from    | "Branched from"
}

// The post that was answered. If it was removed, it has no author and no quote.
pub data Citation { post: Text, link: Text, author: Text? = none, quote: Text? = none }

// It names the post's real author, and has nothing of a removed post but its id.
spec fn is_fair_to(citation: Citation, post: Post) -> Bool {
  citation.post == post.id and match post.content {
    :visible(message) => citation.author == message.author
    :removed(_) => citation.author is none and citation.quote is none
  }
}

// Its quote is the excerpt of the post at `at`, screened against what was removed.
spec fn quotes(
  citation: Citation,
  discussion: Str,
  tree: Tree,
  at: Size,
  removed: RemovedText,
  language: Language?,
) -> Bool {
  node = tree.nodes[at]
  :visible(message) = node.post.content else return citation.quote is none
  answers_removed_post = node.parent is some(parent) and not tree.nodes[parent].post.is_visible()
  citation.quote == excerpt.of(message.text, discussion, removed, answers_removed_post, language)
}

// Returns the note for each place, or none where there's no need for one.
pub fn contexts(
  discussion: Str,
  tree: Tree,
  places: [Place],
  link_pattern: Str,
  removed: RemovedText,
  language: Language?,
) -> List<Context?> {
  claim result.size == places.size

  // A promoted branch has a note, and so does a visible reply unless it answers the post right
  // above it, or both answer their comment.
  claim every at, place in places {
    if tree.nodes[place.node].parent is some(parent) {
      if place.comment == place.node {
        result[at] is some(note) and note.relation == :branched_from
      } else if tree.nodes[place.node].post.is_visible()
          and parent != places[at - 1].node
          and (parent != place.comment or tree.nodes[places[at - 1].node].parent != parent) {
        result[at] is some(note) and note.relation == :in_reply_to
      }
    }
  }

  // A note is about the post that was answered, and quotes it and links to it.
  claim every at, place in places {
    if result[at] is some(note) {
      tree.nodes[place.node].parent is some(parent)
        and is_fair_to(note.source, tree.nodes[parent].post)
        and quotes(note.source, discussion, tree, parent, removed, language)
        and note.source.link == links.link(link_pattern, discussion, note.source.post)
    }
  }

  // These are made once for each post, since one long post may have thousands of answers.
  citations = List.filled_by(
    tree.nodes.size,
    at => cite(discussion, tree, at, link_pattern, removed, language),
  )

  List.filled_by(places.size, at => {
    parent = try tree.nodes[places[at].node].parent
    Context { relation: try relation_to_note(tree, places, at), source: citations[parent] }
  })
}

// The post at this place has a parent, so it isn't the first.
fn relation_to_note(tree: Tree, places: [Place], at: Size) -> Relation? {
  place = places[at]
  if place.is_comment() { return :branched_from }
  if not tree.nodes[place.node].post.is_visible() { return none }
  if is_separated(tree, place, places[at - 1]) { :in_reply_to } else { none }
}

// A reply needs no note right below its parent, or among the direct replies to a comment.
fn is_separated(tree: Tree, reply: Place, above: Place) -> Bool {
  parent = tree.nodes[reply.node].parent
  if parent == above.node { return false }
  not (parent == reply.comment and tree.nodes[above.node].parent == reply.comment)
}

fn cite(
  discussion: Str,
  tree: Tree,
  at: Size,
  link_pattern: Str,
  removed: RemovedText,
  language: Language?,
) -> Citation {
  claim is_fair_to(result, tree.nodes[at].post)
  claim result.link == links.link(link_pattern, discussion, result.post)
  claim if tree.nodes.any(node => node.parent == at) {
    quotes(result, discussion, tree, at, removed, language)
  }

  node = tree.nodes[at]
  post = node.post.id
  link = links.link(link_pattern, discussion, post)
  :visible(message) = node.post.content else return Citation { post, link }

  // Choosing a quote is slow, and no note is about a post that has no answers.
  if tree.nodes.get(at + 1)?.parent != at { return Citation { post, link, author: message.author } }

  answers_removed_post = node.parent is some(parent) and not tree.nodes[parent].post.is_visible()
  quote = excerpt.of(message.text, discussion, removed, answers_removed_post, language)
  Citation { post, link, author: message.author, quote }
}

// What a note has if it links to this address.
pub spec fn link_to(address: Str, language: Language?) -> [u8] {
  if language == :html {
    "<a href=\"" + with_references(address) + "\">"
  } else {
    "](" + address + ")"
  }
}

// The note as one line, in the language of the post that it goes above.
pub fn Context.written(self, language: Language?) -> Text {
  claim result.contains(link_to(@source.link, language))

  if language == :html { @html() } else { @markdown() }
}

// The note as one line of Markdown.
fn Context.markdown(self) -> Text {
  // It has these parts and no others, so the only words of the source are its author and its quote.
  claim result
    == "> "
      + @relation.label
      + " ["
      + (if @source.author is some(author) {
        if is_unnamed(author) { "an unnamed author" } else { escape(author) }
      } else {
        "a removed post"
      })
      + "]("
      + @source.link
      + ")"
      + (if @source.quote is some(words) { ": “" + escape(words) + "”" } else { "" })

  // The reader can always get to the source.
  claim result.contains("](" + @source.link + ")")

  name = @source.link_words(author => escape(author))
  quote = @source.quote.map(words => ": “{escape(words)}”") else ""
  "> {@relation.label} [{name}]({@source.link}){quote}"
}

// The note as one line of HTML.
fn Context.html(self) -> Text {
  // It has these parts and no others, so its only tags are these.
  claim result
    == "<blockquote><p>"
      + @relation.label
      + " <a href=\""
      + with_references(@source.link)
      + "\">"
      + (if @source.author is some(author) {
        if is_unnamed(author) { "an unnamed author" } else { with_references(one_line(author)) }
      } else {
        "a removed post"
      })
      + "</a>"
      + (if @source.quote is some(words) {
        ": “" + with_references(one_line(words)) + "”"
      } else {
        ""
      })
      + "</p></blockquote>"

  claim result.contains(link_to(@source.link, :html))

  name = @source.link_words(author => escape_html(one_line(author)))
  link = "<a href=\"{escape_html(@source.link)}\">{name}</a>"
  quote = @source.quote.map(words => ": “{escape_html(one_line(words))}”") else ""
  "<blockquote><p>{@relation.label} {link}{quote}</p></blockquote>"
}

// The words of a note's link. Only an author's name needs to be escaped.
fn Citation.link_words(self, escaped: fn(Str) -> Text) -> Text {
  match @author {
    none => "a removed post"
    some(author) if is_unnamed(author) => "an unnamed author"
    some(author) => escaped(author)
  }
}

// Such a name would leave a link with nothing to see or click.
fn is_unnamed(author: Str) -> Bool { author.chars.all(is_invisible) }

// Unicode counts the blank Braille pattern as a symbol.
fn is_invisible(c: Char) -> Bool {
  c.is_space()
    or unicode.is_default_ignorable(c)
    or unicode.category(c) == :control
    or c == '\u{2800}'
}

fn one_line(text: Str) -> Text { unicode.words(text).join(" ") }

const markup = ascii_set("\\`*_~[]<>&|$@")

// Keeps someone else's text on one line, and stops it from adding markup to the note.
fn escape(text: Str) -> Text {
  claim result == with_backslashes(unicode.words(text).join(" "))

  line = one_line(text)
  var escaped = ""
  for c in line.chars {
    // What's done and what's left make up the whole.
    invariant escaped + with_backslashes(_rest) == with_backslashes(line)

    prove every byte: u8 { markup.has(byte) == is_markup(byte) }
    proof escapes_one_character(c, _rest)
    if u8.of(Int(c)) is some(byte) and markup.has(byte) { escaped.push('\\') }
    escaped.push_char(c)
  }

  escaped
}

spec fn with_backslashes(text: [u8]) -> [u8] {
  text.flat_map(byte => if is_markup(byte) { ['\\', byte] } else { [byte] })
}

spec fn is_markup(byte: u8) -> Bool {
  byte is '\\' | '`' | '*' | '_' | '~' | '[' | ']' | '<' | '>' | '&' | '|' | '$' | '@'
}

// No byte of a longer character is markup.
proof fn escapes_one_character(c: Char, rest: [u8]) {
  claim with_backslashes("{c}" + rest)
    == (if Int(c) < 128 and is_markup(u8(Int(c))) { "\\" } else { "" })
      + "{c}"
      + with_backslashes(rest)
}

// Stops someone else's text from adding markup to a note in HTML.
fn escape_html(text: Str) -> Text {
  claim result == with_references(text)

  // So it can't begin or end a tag, or end a link's address.
  claim every byte in result.bytes { byte is not '<' | '>' | '"' }

  var escaped = ""
  for c in text.chars {
    invariant escaped + with_references(_rest) == with_references(text)

    proof replaces_one_character(c, _rest)
    match c {
      '&' => escaped.add("&amp;")
      '<' => escaped.add("&lt;")
      '>' => escaped.add("&gt;")
      '"' => escaped.add("&quot;")
      else => escaped.push_char(c)
    }
  }

  escaped
}

spec fn with_references(text: [u8]) -> [u8] {
  text.flat_map(byte => match byte {
    '&' => "&amp;".bytes
    '<' => "&lt;".bytes
    '>' => "&gt;".bytes
    '"' => "&quot;".bytes
    else => [byte]
  })
}

// No byte of a longer character needs a reference.
proof fn replaces_one_character(c: Char, rest: [u8]) {
  claim with_references("{c}" + rest) == with_references("{c}") + with_references(rest)
  claim if c is not '&' | '<' | '>' | '"' { with_references("{c}") == "{c}" }
}
