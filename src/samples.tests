// Short ways to write and quote posts in tests.
import json
import ./excerpt
import ./export { Export }
import ./posts { Language, Message, Post }

// An empty `parent` makes a top-level post.
pub fn visible(id: Str, parent: Str = "", votes: Int = 0, text: Str = "Some words") -> Post {
  message = Message { author: id.upper_ascii(), text, votes }
  Post { id, parent: if parent.is_empty() { none } else { parent }, content: :visible(message) }
}

pub fn hidden(id: Str, parent: Str = "") -> Post {
  Post { ..visible(id, parent), content: :removed(:hidden) }
}

// Reads an export that has just one post, which was deleted and had this text.
pub fn export_with(removed: Str?, language: Language? = none, discussion: Str = "d") -> Export {
  var line = json.object().put("discussion", discussion).put("id", 1).put("state", "deleted")
  if removed is some(text) { line = line.put("text", text) }

  var export = Export.new(language)
  export.add_line(line.finish())
  export
}

// Quotes a post of the discussion "d", as the command would. `removed` is the text of a post that
// was deleted from `removed_from`. If it's none, nothing was removed.
pub fn quote(
  text: Str,
  removed: Str? = none,
  language: Language? = none,
  answers_removed_post: Bool = false,
  removed_from: Str = "d",
) -> Text? {
  export = if removed is none {
    Export.new(language)
  } else {
    export_with(removed, language, removed_from)
  }

  excerpt.of(text, "d", export.removed_text, answers_removed_post, language)
}

const fragments: [Str] = [
  " ", "\n", "\n\n", "a", "<", ">", "!", "*", "~~", "[", "](x)", "&", "# ", "- ", "\n> ", "</p>",
  "<b>", "</b>", "<s>", "</s>", "<blockquote>", "</blockquote>", "[quote]", "[/quote]", "<#gap>",
  "<img>", "\\ ", "\r",
]

// Returns broken markup, which has no backtick.
pub fn jumble(picks: [u8]) -> Text {
  picks.map(pick => fragments[Int(pick) % fragments.size]).join("")
}
