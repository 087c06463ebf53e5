// Some platforms overwrite a removed post's text with a stand-in.
import unicode
import ./markup { Marked }

pub fn is_stand_in(text: Str) -> Bool {
  shown = Marked.of_html(text).read(:shown)
  unicode.trim(shown.text).lower_ascii() is "[deleted]" | "[removed]"
}

// Returns the words and addresses inside its tags. They may be left from the post itself, as when
// only the words of a link were overwritten. A class, an id or a style is the platform's.
pub fn leftovers(stand_in: Str) -> Text {
  tags = Marked.of_html(stand_in).tags
  (tags.map(tag => tag.prose(stand_in)) + tags.flat_map(tag => tag.addresses(stand_in))).join(" ")
}
