// Decides whether a < in Markdown begins a tag, by the rule that NOTES.md gives. To a browser,
// "a<b and n=3" begins one that ends at the next >, but that may be the mark of a block quote or a
// spoiler.
import html
import ../typed/tags
import ./pieces
import ./spoiler_marks

// What the decision needs to know of the whole post.
pub type TagFinder {
  typed: Str,
  decoded: Text,  // the same with its angle brackets decoded, and all else at the same positions
  balanced_names: Set<Text>,
  spoilers_end: Size,  // No spoiler is closed after this.
}

pub fn TagFinder.new(post: Str) -> TagFinder {
  decoded = decode_brackets(post)
  balanced = balanced_names(decoded)
  TagFinder {
    typed: post,
    decoded,
    balanced_names: balanced,
    spoilers_end: spoiler_marks.last_end(post),
  }
}

// Spaces outside each bracket keep the rest of the text at the same positions.
fn decode_brackets(post: Str) -> Text {
  post
    .replace(spoiler_marks.spelled_opening, ">!   ")
    .replace("&gt;", ">   ")
    .replace("&lt;", "   <")
}

// Returns the names that the post closes as often as it seems to open them.
fn balanced_names(post: Str) -> Set<Text> {
  var open = Map<Text, Int>()
  for at in post.bytes.find_all_bytes("<") {
    name = tags.html_name(post[at..]) else continue
    open.get_or_insert(name, 0) += if post[at + 1] == '/' { -1 } else { 1 }
  }

  Set.of(open.filter_map((name, count) => if count <= 0 { name } else { none }))
}

// Returns whether the < at `start` begins a tag or a comment. If it's spelled as a reference,
// `start` is the last byte of that.
pub fn TagFinder.begins_html(self, start: Size, paragraph_end: Size) -> Bool {
  if @text_from(start).starts_with("<!--") { return true }
  candidate = @whole_tag_at(start, paragraph_end) else return false
  not candidate.looks_like_comparison() or candidate.is_tag_all_the_same(@balanced_names)
}

// If a tag's < is spelled as a reference, its > will be too.
fn TagFinder.text_from(self, start: Size) -> Str {
  if @typed[start] == '<' { @typed[start..] } else { @decoded[start..] }
}

// What a browser would take for a tag.
data Candidate {
  opening: html.Tag?,  // It's none for a closing tag or a declaration.
  leaves_paragraph: Bool,
  takes_spoiler: Bool,
}

fn Candidate.looks_like_comparison(self) -> Bool {
  @leaves_paragraph or @takes_spoiler or (@opening is some(tag) and has_odd_word(tag))
}

fn Candidate.is_tag_all_the_same(self, balanced: Set<Text>) -> Bool {
  tag = @opening else return false
  is_well_formed = if @leaves_paragraph {
    has_setting(tag) and has_only_names(tag)
  } else {
    has_setting(tag) or has_only_names(tag)
  }

  is_well_formed and has_sign_of_tag(tag, balanced)
}

// Finding a whole tag

fn TagFinder.whole_tag_at(self, start: Size, paragraph_end: Size) -> Candidate? {
  text = @text_from(start)
  if not is_declaration(text) and tags.html_name(text) is none { return none }
  size = try size_of_tag(text)

  // The spoiler's mark may be spelled either way.
  if runs_into_spoiler(text) or runs_into_spoiler(@decoded[start..]) { return none }

  opening: html.Tag? = match html.tokens(text[..size]).first() {
    some(:start(tag)) => tag
    else => none
  }

  takes_spoiler = @takes_spoiler(start, text[..size], opening)
  Candidate { opening, leaves_paragraph: start + size > paragraph_end, takes_spoiler }
}

// As in "Did >!he die!<? Yes", a question mark after a < may only be a question's.
fn is_declaration(text: Str) -> Bool {
  next = text.get(2) else return false
  if text.starts_with("<!") { return not next.is_space() }
  text.starts_with("<?")
    and (next.is_letter() or (size_of_tag(text) is some(size) and text[..size].ends_with("?>")))
}

// As in "x<y and >!words!<", the bracket that would end the tag is a spoiler's.
fn runs_into_spoiler(text: Str) -> Bool {
  size_of_tag(text) is some(size) and text.bytes[size - 2..].starts_with(" {spoiler_marks.opening}")
}

// A tag ends at its first >, even after a stray quotation mark, unless that > is inside a value.
fn size_of_tag(text: Str) -> Size? {
  size = 2 + try text[1..].find_in(ascii_set("<>"))
  if text[size - 1] == '>' and not html.tokens(text[..size]).is_empty() { return size }
  1 + try tags.size_of_html_rest(text[1..])
}

// Returns whether the tag that's `written` at `start` has a ">!" that's likelier to be a spoiler's
// mark. In "<b>!" it isn't.
fn TagFinder.takes_spoiler(self, start: Size, written: Str, opening: html.Tag?) -> Bool {
  with_next_byte = @decoded.bytes[start..].first_items(written.size + 1)
  if not with_next_byte.contains(spoiler_marks.opening) { return false }

  // A word beside a setting reads as a sentence, so its spoiler needn't be closed.
  (start < @spoilers_end and written.words().count() > 1)
    or (opening is some(tag) and has_setting(tag) and has_word(tag))
}

// Judging its attributes. One that has a value is a setting, and any other is a word.

fn has_setting(tag: html.Tag) -> Bool { tag.attributes.any(((_, value)) => not value.is_empty()) }
fn has_word(tag: html.Tag) -> Bool { tag.attributes.any(((_, value)) => value.is_empty()) }
fn has_only_names(tag: html.Tag) -> Bool { tag.attributes.all(((name, _)) => is_name(name)) }

fn has_odd_word(tag: html.Tag) -> Bool {
  tag.attributes.any(((word, value)) => value.is_empty() and not is_name(word))
}

const attribute_bytes = ascii_set_where(c => c.is_letter() or c.is_digit() or c is '-' | '_')

fn is_name(attribute: Str) -> Bool {
  not (attribute[0] is '0'..='9' | '-') and attribute.trim_chars(attribute_bytes).is_empty()
}

// Returns whether anything but its brackets shows that this was typed as a tag.
fn has_sign_of_tag(tag: html.Tag, balanced: Set<Text>) -> Bool {
  (first, value) = tag.attributes.first() else return true
  balanced.has(tag.name)
    or tag.is_self_closing
    or pieces.role_of(tag) is :spoiler | :image
    or first == "hidden"
    or (not value.is_empty() and is_common_setting(first))
}

fn is_common_setting(name: Str) -> Bool {
  name is "class" | "style" | "id" | "title" | "lang" | "dir" | "href" | "src" | "alt" | "cite"
    or name is "align" | "clear" | "color" | "face" | "size" | "width" | "height"
    or name is "name" | "rel" | "start" | "target" | "type" | "colspan" | "rowspan"
    or name.starts_with("data-")
    or name.starts_with("aria-")
}
