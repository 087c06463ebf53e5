// Splits a post into text and tags, as a browser does.
import html

pub type Piece =
  | text(Text)  // as HTML spells it, so its character references aren't decoded yet
  | start(Element)
  | end(Text)
  | unseen  // such as a comment

pub data Element { name: Text }

pub fn of_html(post: Str) -> List<Piece> {
  var tokens = html.tokenizer(post), pieces = List<Piece>()
  while next(edit tokens, post) is some(piece) { pieces.push(piece) }
  pieces
}

// `source` has to be the text that `tokens` reads.
fn next(edit tokens: html.Tokenizer, source: Str) -> Piece? {
  from = tokens.position
  match try tokens.next() {
    :start(tag) => :start(Element { name: tag.name })
    :end(name) => :end(name)
    :comment(_) => :unseen

    // An empty tag has no token, so it's a part of the text after it.
    :text(_) => :text(source[from..tokens.position].replace("</>", ""))
  }
}
