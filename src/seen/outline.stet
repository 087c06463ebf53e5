// Writes a post again as the simplest HTML that shows the same, so that `own_words` finds its block
// quotes as it does in any post, and isn't misled by what a reader never saw.
//
// Each `<` in an outline begins a tag that was written here, and the next `>` ends it. That's a
// Cue, or else HTML that `own_words` goes by: <blockquote>, <code/> or a tag that breaks the line.
import html/appearance
import ../typed/own_words
import ./pieces { Element, Piece, Role }

// The tags that mean something of their own in an outline. To `own_words`, one that begins with #
// is a word, so a > after it is only a sign. A block quote may begin after any of the others.
pub table Cue   | written: Str {
  nothing       | "<i/>"  // It keeps a line from becoming blank, which would end a block quote.
  markdown_mark | "<#>"
  image         | "<img/>"
  code          | "<#code>"
  spoiler       | "<#spoiler>"
  quotation     | "<q/>"
  struck_start  | "<del>"
  struck_end    | "</del>"
  gap           | "<#gap>"  // `own_words` is told to write this in place of a block quote.
}

// `tag` is what stands between the angle brackets.
pub fn Cue.of_tag(tag: Str) -> Cue? {
  for cue in Cue.all {
    if cue.written[1..cue.written.size - 1] == tag { return cue }
  }

  none
}

// An element lasts until its own closing tag, whatever else closes first. So broken markup may hide
// more than a browser would.
type Outline {
  text: Text = "",
  open: Map<Text, List<Role>> = Map(),  // for each name, with the innermost last
  hiding: Int = 0,                      // how many of those hide their contents
  striking: Int = 0,                    // and how many strike them out
}

pub fn of(post: [Piece]) -> Text {
  var outline = Outline {}
  for piece in post {
    match piece {
      :text(text) => outline.add_words(text.replace("<", "&lt;"))
      :start(element) => outline.start(element)
      :end(name) => outline.end(name)
      :unseen => outline.add(Cue.nothing.written)
      :mark => outline.add(Cue.markdown_mark.written)
    }
  }

  outline.text
}

fn Outline.start(edit self, element: Element) {
  Element { name, role, is_void } = element
  is_quotation = name == "q" and role != :unseen and @striking == 0
  @add(if is_quotation { Cue.quotation.written } else { start_tag(name, role) })
  if label_of(role) is some(label) {
    @add_words(if @striking > 0 { role.name } else { label.written })
  }

  if is_void { return }
  @open.get_or_insert(name, []).push(role)
  @count(role, 1)
}

table label_of(role: Role) -> Cue? {
  :image                       => :image
  :code                        => :code
  :spoiler                     => :spoiler
  :plain or :struck or :unseen => none
}

fn Outline.end(edit self, name: Str) {
  role = @open.get_or_insert(name, []).pop() else :plain
  @count(role, -1)
  @add(end_tag(name, role))
}

fn Outline.count(edit self, role: Role, change: Int) {
  match role {
    :plain => {}
    :struck => @striking += change
    :image | :code | :spoiler | :unseen => @hiding += change
  }
}

fn Outline.add(edit self, markup: Str) {
  if @hiding == 0 { @text.add(markup) }
}

// Struck words are kept for now, since they may begin a block quote that goes on. Each line of them
// gets its own <del>, and has no BBCode, so that no block quote can begin or end inside one.
fn Outline.add_words(edit self, words: Str) {
  if @striking == 0 { return @add(words) }
  lines = words.replace("\r\n", "\n").replace("[", "&#91;").split_in(ascii_set("\r\n"))
  (start, end) = (Cue.struck_start.written, Cue.struck_end.written)
  @add(lines.map(line => if line.is_empty() { "" } else { "{start}{line}{end}" }).join("\n"))
}

fn start_tag(name: Str, role: Role) -> Text {
  if role == :unseen { return Cue.nothing.written }
  if own_words.begins_with_opening_tag("<{name}>") {
    return if role == :spoiler { "<br/>" } else { "<blockquote>" }
  }

  if breaks_line(name) or name == "code" { "<{name}/>" } else { Cue.nothing.written }
}

fn end_tag(name: Str, role: Role) -> Text {
  if role == :unseen { return Cue.nothing.written }
  if own_words.size_of_closing_tag("</{name}>") is not none {
    return if role == :spoiler { "<br/>" } else { "</blockquote>" }
  }

  if breaks_line(name) { "</{name}>" } else { Cue.nothing.written }
}

pub fn breaks_line(name: Str) -> Bool { appearance.separates_words(name) }
