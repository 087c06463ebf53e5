// The marks around a spoiler in Markdown.

pub const opening = ">!"
pub const closing = "!<"

// Many exports spell every > and < as a reference.
pub const spelled_opening = "&gt;!"
pub const spelled_closing = "!&lt;"

// Returns where the post's last closing mark ends, or 0 if it has none.
pub fn last_end(post: Str) -> Size {
  max(last_end_of(closing, post), last_end_of(spelled_closing, post))
}

fn last_end_of(mark: Str, post: Str) -> Size {
  post.size - (post.cut_last_text(mark).1 else post).size
}
