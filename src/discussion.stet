// A discussion as the new platform gets it.
import json { Json }
import time
import ./context { Context }
import ./layout { Place }
import ./posts { Language, Post }
import ./tree { Tree }

pub data Discussion { id: Text, comments: List<Thread> }
pub data Thread { comment: Entry, replies: List<Entry> }

// The placeholder for a removed post has no author, votes or time.
pub data Entry {
  id: Text,
  state: Text,
  author: Text? = none,
  created: time.Timestamp? = none,
  votes: Int? = none,
  context: Context? = none,
  body: Text,  // The context as a note, if there is one, and then the post's own text.
}

pub Discussion is Json

// A visible post is as its author left it, and nothing is added but its note and a blank line. Of a
// removed post there's only its id and how it was removed.
pub spec fn Entry.shows(self, post: Post, language: Language?) -> Bool {
  @id == post.id and match post.content {
    :visible(message) => @state == "visible"
      and @author == message.author
      and @created == message.created
      and @votes == message.votes
      and if @context is some(note) {
        @body == note.written(language) + "\n\n" + message.text
          and @body.contains(context.link_to(note.source.link, language))
      } else {
        @body == message.text
      }
    :removed(removal) => @state == removal.name
      and @author is none
      and @created is none
      and @votes is none
      and @context is none
      and @body == "[removed]"
  }
}

// An entry as a reader meets it. `under` is the id of its comment, or none if it's a comment
// itself.
pub spec data Row { entry: Entry, under: Text? }

// The entries from top to bottom.
pub spec fn rows(threads: [Thread]) -> [Row] { threads.flat_map(thread => rows_of(thread)) }

spec fn rows_of(thread: Thread) -> [Row] {
  [Row { entry: thread.comment, under: none }]
    + thread.replies.map(reply => Row { entry: reply, under: thread.comment.id })
}

// The row has the place's post and its note, under the place's comment.
pub spec fn Row.fills(
  self,
  place: Place,
  tree: Tree,
  context: Context?,
  language: Language?,
) -> Bool {
  place.node < tree.nodes.size
    and place.comment < tree.nodes.size
    and @entry.shows(tree.nodes[place.node].post, language)
    and (if tree.nodes[place.node].post.is_visible() { @entry.context == context })
    and if place.comment == place.node {
      @under is none
    } else {
      @under == tree.nodes[place.comment].post.id
    }
}

pub fn Discussion.of(
  id: Str,
  tree: Tree,
  places: [Place],
  contexts: [Context?],
  language: Language?,
) -> Discussion {
  proved require layout.is_in_threads(places)

  // It has an entry for each place, in the same order, and no others.
  claim result.id == id and rows(result.comments).size == places.size
  claim every at, row in rows(result.comments) {
    row.fills(places[at], tree, contexts[at], language)
  }

  var comments = List<Thread>()
  for at, place in places {
    invariant rows(comments).size == at

    // An entry only ever goes at the very end, so the earlier ones stay where they are.
    invariant every done in 0..at {
      rows(comments)[done].fills(places[done], tree, contexts[done], language)
    }

    invariant if at > 0 {
      comments.size > 0
        and comments[comments.size - 1].comment.id == tree.nodes[places[at - 1].comment].post.id
    }

    entry = Entry.of(tree.nodes[place.node].post, contexts[at], language)
    spec before = comments
    spec added = entry
    if place.is_comment() {
      comments.push(Thread { comment: entry, replies: [] })
    } else {
      comments[comments.size - 1].replies.push(entry)
      proof reply_goes_last(before, comments, added)
    }
  }

  Discussion { id, comments }
}

fn Entry.of(post: Post, context: Context?, language: Language?) -> Entry {
  claim result.shows(post, language)
  claim if post.is_visible() { result.context == context }

  match post.content {
    :removed(removal) => Entry { id: post.id, state: removal.name, body: "[removed]" }
    :visible(message) => Entry {
      id: post.id,
      state: "visible",
      author: message.author,
      created: message.created,
      votes: message.votes,
      context,
      body: if context is some(note) {
        note.written(language) + "\n\n" + message.text
      } else {
        message.text
      },
    }
  }
}

proof fn reply_goes_last(before: [Thread], after: [Thread], reply: Entry) {
  spec last = before.size - 1

  require after.size == before.size > 0, after[..last] == before[..last]
  require after[last].comment == before[last].comment,
    after[last].replies == before[last].replies + [reply]

  claim rows(after) == rows(before) + [Row { entry: reply, under: before[last].comment.id }]

  prove rows(before) == rows(before[..last]) + rows_of(before[last])
  prove rows(after) == rows(before[..last]) + rows_of(after[last])
  prove rows_of(after[last])
    == rows_of(before[last]) + [Row { entry: reply, under: before[last].comment.id }]
}
