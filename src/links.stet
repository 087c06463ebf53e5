// Permanent links on the new platform.

pub type Pattern = Text
  where it.contains(`{post}`), "has to contain \{post}",
    is_safe(it), "can only have \{discussion}, \{post} and the characters of a URL"

pub const default_pattern: Pattern = `/d/{discussion}#post-{post}`

// There are no brackets or spaces here, since they could end a link early in Markdown.
const url_characters =
  ascii_set_where(c => c.is_letter() or c.is_digit() or "-._~:/?#@!$&'*+,;=%".has(c))

fn is_safe(pattern: Str) -> Bool {
  pattern.replace(`{discussion}`, "x").replace(`{post}`, "x").bytes.all(c => url_characters.has(c))
}

// An id's braces are encoded, so an id can't be mistaken for a part of the pattern.
pub fn link(pattern: Str, discussion: Str, post: Str) -> Text {
  pattern
    .replace(`{discussion}`, discussion.percent_encode())
    .replace(`{post}`, post.percent_encode())
}

expect link(default_pattern, "tea", "7") == "/d/tea#post-7"
expect link(default_pattern, `{post}`, "a/b (é)") == "/d/%7Bpost%7D#post-a%2Fb%20%28%C3%A9%29"
expect Pattern.of(`https://new.example/c/{post}?in={discussion}`) is not none
expect Pattern.of(each(`/d/{discussion}`, `/{thread}/{post}`, `/a b/{post}`, `/a)/{post}`)) is none
