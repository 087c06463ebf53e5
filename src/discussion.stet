// A discussion as the new platform gets it.
import json { Json }
import time
import ./context { Context }
import ./layout { Place }
import ./posts { Post }
import ./tree { Tree }

pub data Discussion { id: Text, comments: List<Thread> }
pub data Thread { comment: Entry, replies: List<Entry> }

// The placeholder for a removed post has no author, votes or time.
pub data Entry {
  id: Text,
  state: Text,
  author: Text? = none,
  created: time.Timestamp? = none,
  votes: Int? = none,
  context: Context? = none,
  body: Text,  // The context as Markdown, if there is one, and then the post's own text.
}

pub Discussion is Json

// A visible post is as its author left it, and nothing is added but its note and a blank line. Of a
// removed post there's only its id and how it was removed.
pub spec fn Entry.shows(self, post: Post) -> Bool {
  @id == post.id and match post.content {
    :visible(message) => @state == "visible"
      and @author == message.author
      and @created == message.created
      and @votes == message.votes
      and if @context is some(note) {
        @body == note.markdown() + "\n\n" + message.text
      } else {
        @body == message.text
      }
    :removed(removal) => @state == removal.name
      and @author is none
      and @created is none
      and @votes is none
      and @context is none
      and @body == "[removed]"
  }
}

pub fn Discussion.of(id: Str, tree: Tree, places: [Place], contexts: [Context?]) -> Discussion {
  var comments = List<Thread>()
  for at, place in places {
    entry = Entry.of(tree.nodes[place.node].post, contexts[at])
    if place.is_comment() {
      comments.push(Thread { comment: entry, replies: [] })
    } else {
      comments[comments.size - 1].replies.push(entry)
    }
  }

  Discussion { id, comments }
}

fn Entry.of(post: Post, context: Context?) -> Entry {
  claim result.shows(post)
  claim if post.is_visible() { result.context == context }

  match post.content {
    :removed(removal) => Entry { id: post.id, state: removal.name, body: "[removed]" }
    :visible(message) => Entry {
      id: post.id,
      state: "visible",
      author: message.author,
      created: message.created,
      votes: message.votes,
      context,
      body: if context is some(note) {
        note.markdown() + "\n\n" + message.text
      } else {
        message.text
      },
    }
  }
}
