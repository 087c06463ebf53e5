// The note that's added above a post to say what it answers.
import unicode
import ./layout { Place }
import ./links
import ./posts { Post }
import ./tree { Tree }

pub data Context { relation: Relation, source: Citation }

pub table Relation | label: Str {
  in_reply_to      | "In reply to"
  branched_from    | "Branched from"
}

// The post that was answered. If it was removed, it has no author.
pub data Citation { post: Text, link: Text, author: Text? = none }

// Returns the note for each place, or none where there's no need for one.
pub fn contexts(discussion: Str, tree: Tree, places: [Place], link_pattern: Str) -> List<Context?> {
  // These are made once for each post, since one long post may have thousands of answers.
  citations =
    tree.nodes.map(node => cite(node.post, links.link(link_pattern, discussion, node.post.id)))

  List.filled_by(places.size, at => {
    parent = try tree.nodes[places[at].node].parent
    Context { relation: try relation_to_note(tree, places, at), source: citations[parent] }
  })
}

// The post at this place has a parent, so it isn't the first.
fn relation_to_note(tree: Tree, places: [Place], at: Size) -> Relation? {
  place = places[at]
  if place.is_comment() { return :branched_from }
  if not tree.nodes[place.node].post.is_visible() { return none }
  if is_separated(tree, place, places[at - 1]) { :in_reply_to } else { none }
}

// A reply needs no note right below its parent, or among the direct replies to a comment.
fn is_separated(tree: Tree, reply: Place, above: Place) -> Bool {
  parent = tree.nodes[reply.node].parent
  if parent == above.node { return false }
  not (parent == reply.comment and tree.nodes[above.node].parent == reply.comment)
}

fn cite(post: Post, link: Str) -> Citation {
  :visible(message) = post.content else return Citation { post: post.id, link }
  Citation { post: post.id, link, author: message.author }
}

// The note as one line of Markdown.
pub fn Context.markdown(self) -> Text {
  name = @source.author.map(author => escape(author)) else "a removed post"
  "> {@relation.label} [{name}]({@source.link})"
}

const markup = ascii_set("\\`*_~[]<>&|$@")

// Keeps someone else's text on one line, and stops it from adding markup to the note.
fn escape(text: Str) -> Text {
  var escaped = ""
  for c in unicode.words(text).join(" ").chars {
    if u8.of(Int(c)) is some(byte) and markup.has(byte) { escaped.push('\\') }
    escaped.push_char(c)
  }

  escaped
}
