// Writes a post again as the simplest HTML that shows the same, so that `own_words` finds its block
// quotes as it does in any post, and isn't misled by what a reader never saw.
//
// Each `<` in an outline begins a tag that was written here, and the next `>` ends it. One whose
// name begins with `#` is a word to `own_words`.
import html/appearance
import ../typed/own_words
import ./pieces { Element, Piece, Role }

// An element lasts until its own closing tag, whatever else closes first. So broken markup may hide
// more than a browser would.
type Outline {
  text: Text = "",
  open: Map<Text, List<Role>> = Map(),  // for each name, with the innermost last
  hiding: Int = 0,                      // how many of those hide their contents
  striking: Int = 0,                    // and how many strike them out
}

pub fn of(post: [Piece]) -> Text {
  var outline = Outline {}
  for piece in post {
    match piece {
      :text(text) => outline.add_words(text.replace("<", "&lt;"))
      :start(element) => outline.start(element)
      :end(name) => outline.end(name)
      :unseen => outline.add(nothing)
      :mark => outline.add("<#>")
    }
  }

  outline.text
}

// It keeps a line from becoming blank, which would end a block quote.
const nothing = "<i/>"

fn Outline.start(edit self, element: Element) {
  Element { name, role, is_void } = element
  @add(
    if name == "q" and role != :unseen and @striking == 0 { "<q/>" } else { start_tag(name, role) }
  )
  if role is :image | :code | :spoiler {
    // A block quote may begin after a picture, as it may after any tag.
    label = if role == :image { "<img/>" } else { "<#{role.name}>" }
    @add_words(if @striking > 0 { role.name } else { label })
  }

  if is_void { return }
  @open.get_or_insert(name, []).push(role)
  @count(role, 1)
}

fn Outline.end(edit self, name: Str) {
  role = @open.get_or_insert(name, []).pop() else :plain
  @count(role, -1)
  @add(end_tag(name, role))
}

fn Outline.count(edit self, role: Role, change: Int) {
  match role {
    :plain => {}
    :struck => @striking += change
    :image | :code | :spoiler | :unseen => @hiding += change
  }
}

fn Outline.add(edit self, markup: Str) {
  if @hiding == 0 { @text.add(markup) }
}

// Struck words are kept for now, since they may begin a block quote that goes on. Each line of them
// gets its own <del>, and has no BBCode, so that no block quote can begin or end inside one.
fn Outline.add_words(edit self, words: Str) {
  if @striking == 0 { return @add(words) }
  lines = words.replace("\r\n", "\n").replace("[", "&#91;").split_in(ascii_set("\r\n"))
  @add(lines.map(line => if line.is_empty() { "" } else { "<del>{line}</del>" }).join("\n"))
}

fn start_tag(name: Str, role: Role) -> Text {
  if role == :unseen { return nothing }
  if own_words.begins_with_opening_tag("<{name}>") {
    return if role == :spoiler { "<br/>" } else { "<blockquote>" }
  }

  if breaks_line(name) or name == "code" { "<{name}/>" } else { nothing }
}

fn end_tag(name: Str, role: Role) -> Text {
  if role == :unseen { return nothing }
  if own_words.size_of_closing_tag("</{name}>") is not none {
    return if role == :spoiler { "<br/>" } else { "</blockquote>" }
  }

  if breaks_line(name) { "</{name}>" } else { nothing }
}

pub fn breaks_line(name: Str) -> Bool { appearance.separates_words(name) }
