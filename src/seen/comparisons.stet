// Tells a tag from a comparison in Markdown. To a browser, "a<b and n=3" begins a tag that ends at
// the next >, but that may be the mark of a block quote or a spoiler.
import html
import ../typed/tags
import ./pieces

// Returns the names that the post closes as often as it seems to open them.
pub fn balanced_names(post: Str) -> Set<Text> {
  var open = Map<Text, Int>()
  for at in post.bytes.find_all_bytes("<") {
    name = tags.html_name(post[at..]) else continue
    open.get_or_insert(name, 0) += if post[at + 1] == '/' { -1 } else { 1 }
  }

  Set.of(open.filter_map((name, count) => if count <= 0 { name } else { none }))
}

// Returns whether anything but its brackets shows that this was typed as a tag.
pub fn is_surely_tag(tag: html.Tag, balanced: Set<Text>) -> Bool {
  (first, value) = tag.attributes.first() else return true
  balanced.has(tag.name)
    or tag.is_self_closing
    or pieces.role_of(tag) is :spoiler | :image
    or first == "hidden"
    or (not value.is_empty() and is_common_setting(first))
}

fn is_common_setting(name: Str) -> Bool {
  name is "class" | "style" | "id" | "title" | "lang" | "dir" | "href" | "src" | "alt" | "cite"
    or name is "align" | "clear" | "color" | "face" | "size" | "width" | "height"
    or name is "name" | "rel" | "start" | "target" | "type" | "colspan" | "rowspan"
    or name.starts_with("data-")
    or name.starts_with("aria-")
}
