// Finds the tags in a post as it was typed. Its language may not be known, so any may be mixed with
// plain text, in which "[sic]" and "a <b and c> d" are words.
import html
import ../markdown_links

// The tag is at `start..end` in the post, and its name ends at `name_end`. Only HTML's and BBCode's
// have a name, but for the boundary that a <q> leaves.
pub data Tag { kind: Kind, start: Size, name_end: Size, end: Size, name: Text = "" }

// The last two aren't found in a post. `Seen` gives them to the text that it writes.
pub type Kind =
  | html
  | bbcode
  | comment      // of HTML
  | link_target  // the "](address)" or "][1]" of a Markdown link
  | label        // such as "[image]", which stands for something and isn't a word
  | boundary     // no text, but a place where the post had a tag

// These are tags even if they're never closed. What they're set to is a style or an address.
const inline_names = names(
  "a abbr attach big cite code color del em email font i img ins kbd mark media s size small span",
  "b q strike strong sub sup tt u url user wbr",
)

// So are these, which also part the words on either side.
const block_names = names(
  "* article aside blockquote br caption center dd details div dl dt figcaption figure footer",
  "h1 h2 h3 h4 h5 h6 header hr li list ol p pre quote section summary table td th tr ul",
)

fn names(first: Str, second: Str) -> Set<Text> {
  Set.of("{first} {second}".words().map(name => copy name))
}

const openers = ascii_set("<[]")
const brackets = ascii_set("<>[]")

// A name may be like <x-y> or [*].
const name_bytes = ascii_set_where(c => c.is_letter() or c.is_digit() or c is '-' | '*')
const suffix_bytes = ascii_set_where(c => c.is_letter() or c.is_digit() or c == ':')

// How far a comment runs.
type CommentReach =
  // To its first >, and it's no comment if a < comes before that. So the tags inside one are found,
  // and aren't taken for its words.
  | first_bracket
  // To its "-->", whatever is inside, or as above if it has none. The post's last "-->" ends at
  // `last_end`, which saves searching for one in vain.
  | closing_mark(last_end: Size)

// Returns the tags in order.
pub fn find(text: Str) -> List<Tag> { find_all(text, :first_bracket) }

// Returns only HTML's tags and its whole comments.
pub fn find_html(text: Str) -> List<Tag> {
  last_end = text.size - (text.cut_last_text("-->").1 else text).size
  find_all(text, :closing_mark(last_end)).filter(tag => tag.kind is :html | :comment)
}

fn find_all(text: Str, reach: CommentReach) -> List<Tag> {
  closed = closed_names(text)
  var found = List<Tag>(), at = text.find_in_or_end(openers)
  while at < text.size {
    if tag_at(text, at, closed, reach) is some(tag) {
      at = tag.end
      found.push(tag)
    } else {
      at += 1
    }

    at += text[at..].find_in_or_end(openers)
  }

  found
}

fn closed_names(text: Str) -> Set<Text> {
  var closed = Set<Text>()
  for at in text.bytes.find_all_bytes("</") + text.bytes.find_all_bytes("[/") {
    closed.add(text[at + 2..text.bytes.skip(at + 2, name_bytes)].lower_ascii())
  }

  closed
}

// One of the `openers` is at `start`.
fn tag_at(text: Str, start: Size, closed: Set<Text>, reach: CommentReach) -> Tag? {
  if text[start] == ']' {
    end = start + 1 + try markdown_links.size_of_plain_target(text[start + 1..])
    Tag { kind: :link_target, start, name_end: start + 1, end }
  } else if text[start..].starts_with("<!--") {
    Tag { kind: :comment, start, name_end: start + 1, end: try end_of_comment(text, start, reach) }
  } else {
    named_at(text, start, closed)
  }
}

fn end_of_comment(text: Str, start: Size, reach: CommentReach) -> Size? {
  if reach is :closing_mark(last_end)
      and start < last_end
      and text[start..].find_bytes("-->") is some(distance) {
    return start + distance + "-->".size
  }

  start + 1 + try size_through(text[start + 1..], '>', ascii_set("<>"))
}

fn named_at(text: Str, start: Size, closed: Set<Text>) -> Tag? {
  kind: Kind = if text[start] == '<' { :html } else { :bbcode }
  is_closing = text.get(start + 1) == '/'
  name_start = if is_closing { start + 2 } else { start + 1 }
  name_end = text.bytes.skip(name_start, name_bytes)
  name = text[name_start..name_end].lower_ascii()
  if name != "*" and not (try name.get(0)).is_letter() { return none }

  from = end_of_suffix(text, name_end)
  end = from + try match kind {
    :html => size_of_html_rest(text[from..])
    else => size_through(text[from..], ']', brackets)
  }

  // In "[code](address)" the brackets hold the words of a link.
  is_link = kind == :bbcode and markdown_links.size_of_plain_target(text[end..]) is not none
  if is_link and not is_closing { return none }

  is_name = is_common(name) or closed.has(name)
  is_tag = match text[from..end - 1].words().first() {
    none => is_name
    some("/") => true
    some(setting) if text[from] == '=' or text[from].is_space() => setting.has('=')
      or (is_name and text[from..end].has('='))
      or (kind == :html and closed.has(name))
    some(_) => false
  }

  if is_tag { Tag { kind, start, name_end, end, name } } else { none }
}

// A name may have a suffix, as in Word's <o:p> and phpBB's [b:1x2y]. Returns where that ends.
pub fn end_of_suffix(text: Str, name_end: Size) -> Size {
  if text.get(name_end) == ':' { text.bytes.skip(name_end, suffix_bytes) } else { name_end }
}

// Returns the size up to and including `last`, if it's the first of `stops` in the text. Giving up
// at a bracket that might open another tag keeps a post full of them from taking quadratic time.
fn size_through(text: Str, last: u8, stops: AsciiSet) -> Size? {
  at = try text.find_in(stops)
  if text[at] == last { at + 1 } else { none }
}

// The same for an HTML tag, whose values may have brackets between quotation marks.
pub fn size_of_html_rest(text: Str) -> Size? {
  var at = 0
  loop {
    at += try text[at..].find_in(ascii_set("<>\"'"))
    if text[at] == '<' { return none }
    if text[at] == '>' { return at + 1 }
    end = at + 2 + try text[at + 1..].find(text[at])

    // A stray mark, as in <i class="a"">, begins no value.
    if text[at..end].find('>') is some(distance) and text[..at].trim_end().last_bytes(1) != "=" {
      return at + distance + 1
    }

    at = end
  }
}

// Returns the name of the HTML tag that `text` seems to begin with.
pub fn html_name(text: Str) -> Text? {
  rest = (try text.strip_prefix("<")).trim_prefix("/")
  size = rest.bytes.skip(0, name_bytes)
  is_whole = size == rest.size or rest[size] is '>' | '/' or rest[size].is_space()
  if is_whole and (try rest.get(0)).is_letter() { rest[..size].lower_ascii() } else { none }
}

fn is_common(name: Str) -> Bool { inline_names.has(name) or block_names.has(name) }

pub fn Tag.separates_words(self) -> Bool { block_names.has(@name) }

// Returns what follows the tag's name, with character references decoded. `post` has to be the text
// that the tag was found in.
pub fn Tag.details(self, post: Str) -> Text { html.unescape_attribute(post[@name_end..@end]) }

// Returns what the author may have said inside the tag, such as a picture's description. `post` has
// to be the text that the tag was found in.
pub fn Tag.prose(self, post: Str) -> Text {
  if @end == @name_end + 1 { return "" }
  match @kind {
    :comment | :link_target => @details(post)
    :label | :boundary => ""
    :bbcode => if is_common(@name) { "" } else { @details(post) }
    :html => @attributes(post)
      .filter_map(((name, value)) => {
        if name is "alt" | "title" { value } else if value.is_empty() { name } else { none }
      })
      .join(" ")
  }
}

// Returns what an HTML tag links to or embeds. `post` has to be the text that the tag was found in.
pub fn Tag.addresses(self, post: Str) -> List<Text> {
  @attributes(post).filter_map(((name, value)) => if name is "href" | "src" { value } else { none })
}

fn Tag.attributes(self, post: Str) -> List<(Text, Text)> {
  some(:start(tag)) = html.tokens(post[@start..@end]).first() else return []
  tag.attributes
}
