// Writes a post again as the simplest HTML that shows the same, so that `own_words` finds its block
// quotes as it does in any post, and isn't misled by what a reader never saw.
//
// Each `<` in an outline begins a tag that was written here, and the next `>` ends it. One whose
// name begins with `#` is a word to `own_words`.
import html/appearance
import ./own_words
import ./pieces { Piece }

pub fn of(post: [Piece]) -> Text {
  var outline = ""
  for piece in post {
    outline.add(match piece {
      :text(text) => text.replace("<", "&lt;")
      :start(element) => start_tag(element.name)
      :end(name) => end_tag(name)
      :unseen => nothing
    })
  }

  outline
}

// It keeps a line from becoming blank, which would end a block quote.
const nothing = "<i/>"

fn start_tag(name: Str) -> Text {
  if own_words.begins_with_opening_tag("<{name}>") { return "<blockquote>" }
  if breaks_line(name) or name is "code" | "q" { "<{name}/>" } else { nothing }
}

fn end_tag(name: Str) -> Text {
  if own_words.size_of_closing_tag("</{name}>") is not none { return "</blockquote>" }
  if breaks_line(name) { "</{name}>" } else { nothing }
}

pub fn breaks_line(name: Str) -> Bool { appearance.separates_words(name) }
