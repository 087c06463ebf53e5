// A discussion as the new platform gets it.
import json { Json }
import time
import ./context { Context }
import ./layout { Place }
import ./posts { Post }
import ./tree { Tree }

pub data Discussion { id: Text, comments: List<Thread> }
pub data Thread { comment: Entry, replies: List<Entry> }

// The placeholder for a removed post has no author, votes or time.
pub data Entry {
  id: Text,
  state: Text,
  author: Text? = none,
  created: time.Timestamp? = none,
  votes: Int? = none,
  context: Context? = none,
  body: Text,  // The context as Markdown, if there is one, and then the post's own text.
}

pub Discussion is Json

pub fn Discussion.of(id: Str, tree: Tree, places: [Place], contexts: [Context?]) -> Discussion {
  var comments = List<Thread>()
  for at, place in places {
    entry = Entry.of(tree.nodes[place.node].post, contexts[at])
    if place.is_comment() {
      comments.push(Thread { comment: entry, replies: [] })
    } else {
      comments[comments.size - 1].replies.push(entry)
    }
  }

  Discussion { id, comments }
}

fn Entry.of(post: Post, context: Context?) -> Entry {
  // A visible post keeps its author and all of its text, and nothing is added without a note.
  claim result.id == post.id
  claim if post.content is :visible(message) {
    result.author == message.author
      and result.context == context
      and if context is some(note) {
        result.body.starts_with(note.markdown()) and result.body.ends_with(message.text)
      } else {
        result.body == message.text
      }
  }

  match post.content {
    :removed(removal) => Entry { id: post.id, state: removal.name, body: "[removed]" }
    :visible(message) => Entry {
      id: post.id,
      state: "visible",
      author: message.author,
      created: message.created,
      votes: message.votes,
      context,
      body: if context is some(note) {
        note.markdown() + "\n\n" + message.text
      } else {
        message.text
      },
    }
  }
}
