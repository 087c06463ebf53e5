// Some platforms overwrite a removed post's text with a stand-in, or empty it.
import html
import unicode
import ./typed/readings { Marked }

pub fn is_stand_in(text: Str) -> Bool {
  shown = Marked.of_html(text).read(:shown)
  unicode.trim(shown.text).lower_ascii() is "[deleted]" | "[removed]"
}

// Returns the words and addresses inside its tags. They may be left from the post itself, as when
// only the words of a link were overwritten. A class, an id or a style is the platform's.
pub fn leftovers(stand_in: Str) -> Text {
  tags = Marked.of_html(stand_in).tags
  (tags.map(tag => tag.prose(stand_in)) + tags.flat_map(tag => tag.addresses(stand_in))).join(" ")
}

// Returns whether the text has nothing but white space and what a browser takes for tags.
pub fn is_emptied(text: Str) -> Bool {
  // Neither of these has a token.
  source = text.replace("</>", "").replace("\u{feff}", "")
  var rest = source[..]
  while not rest.is_empty() {
    // Each tag is read by itself, or those after <noscript> would be its text.
    var tokens = html.tokenizer(rest)
    is_blank = match (tokens.next() else return false) {
      :text(shown) => shown.chars.all(c => c.is_space() or unicode.is_default_ignorable(c))
      :start(tag) => not is_address(tag.name)
      :end(_) | :comment(_) => true
    }

    if not is_blank { return false }
    rest = rest[tokens.position..]
  }

  true
}

// As in <https://a.example> and <bo@a.example>.
fn is_address(tag_name: Str) -> Bool { tag_name.ends_with(":") or tag_name.has('@') }
