// Short ways to write posts in tests.
import ./posts { Message, Post }

// An empty `parent` makes a top-level post.
pub fn visible(id: Str, parent: Str = "", votes: Int = 0, text: Str = "Some words") -> Post {
  message = Message { author: id.upper_ascii(), text, votes }
  Post { id, parent: if parent.is_empty() { none } else { parent }, content: :visible(message) }
}

pub fn hidden(id: Str, parent: Str = "") -> Post {
  Post { ..visible(id, parent), content: :removed(:hidden) }
}
