// Splits a post into text and tags, as a browser does, and says what a reader sees of each element.
import html
import html/appearance

pub type Piece =
  | text(Text)  // as HTML spells it, so its character references aren't decoded yet
  | start(Element)
  | end(Text)
  | unseen  // such as a comment
  | mark    // a mark of Markdown, which isn't shown either, but makes a > after it a sign

// A void element has no contents, and so no closing tag.
pub data Element { name: Text, role: Role, is_void: Bool = false }

// What a quote makes of an element.
pub type Role = plain | image | code | spoiler | struck | unseen

pub fn of_html(post: Str) -> List<Piece> {
  var tokens = html.tokenizer(post), pieces = List<Piece>()
  while next(edit tokens, post) is some(piece) { pieces.push(piece) }
  pieces
}

// Returns the tag or comment that `text` begins with, and its size. If the element can't hold
// Markdown, its contents come with it.
pub fn first_of_html(text: Str) -> (List<Piece>, Size) {
  var tokens = html.tokenizer(text), pieces = List<Piece>()
  while next(edit tokens, text) is some(piece) {
    pieces.push(piece)
    has_more = pieces[0] is :start(element)
      and element.name is "pre" | "script" | "style" | "textarea"
      and not (piece is :end(name) and name == element.name)

    if not has_more { return (pieces, tokens.position) }
  }

  (pieces, text.size)
}

// `source` has to be the text that `tokens` reads.
fn next(edit tokens: html.Tokenizer, source: Str) -> Piece? {
  from = tokens.position
  match try tokens.next() {
    :start(tag) => :start(Element {
      name: tag.name,
      role: role_of(tag),
      is_void: html.is_void(tag.name) or (tag.foreign and tag.is_self_closing),
    })
    :end(name) => :end(name)
    :comment(_) => :unseen

    // An empty tag has no token, so it's a part of the text after it.
    :text(_) => :text(source[from..tokens.position].replace("</>", ""))
  }
}

pub fn role_of(tag: html.Tag) -> Role {
  if never_shows_contents(tag.name) { return :unseen }

  // A spoiler is often hidden by a style until it's clicked.
  if tag.name == "details" or (tag.get("class") else "").lower_ascii().contains("spoiler") {
    return :spoiler
  }

  style = appearance.read_style(tag.get("style") else "", tag.get("hidden"))
  if style.is_displayed == false or style.is_invisible { return :unseen }
  match tag.name {
    "img" => :image
    "pre" => :code
    "del" | "s" | "strike" => :struck
    else => :plain
  }
}

// The last six hold words for a browser that lacks something.
fn never_shows_contents(name: Str) -> Bool {
  name is "script" | "style" | "template" | "title"
    or name is "noscript" | "noembed" | "noframes" | "iframe" | "audio" | "video"
}
