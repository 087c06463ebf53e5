// The rules that a migration keeps. They compare a discussion's old posts with its new rows, and
// don't mention the tree or the layout, so they hold however those change.
import ./context { Citation }
import ./discussion { Row }
import ./excerpt
import ./links
import ./posts { Language, Post }
import ./records { LinkRow, LostParent }
import ./removed_text { RemovedText }

// Every visible post appears once, unchanged, and nothing appears that wasn't a post.
pub spec fn has_each_post_once(rows: [Row], posts: [Post], language: Language?) -> Bool {
  rows.all_distinct(row => row.entry.id)
    and (every post in posts {
      if post.is_visible() {
        any row in rows { row.entry.shows(post, language) }
      }
    })
    and every row in rows {
      any post in posts { row.entry.shows(post, language) }
    }
}

// Every post is below the post that it answered.
pub spec fn is_in_order(rows: [Row], posts: [Post]) -> Bool {
  every at, row in rows {
    every post in posts {
      if post.id == row.entry.id and post.parent is some(parent) {
        any above in 0..at { rows[above].entry.id == parent }
      }
    }
  }
}

// A post that answered another, and is now a comment, has a link to that post in its body.
pub spec fn links_back(
  rows: [Row],
  posts: [Post],
  discussion: Str,
  pattern: Str,
  language: Language?,
) -> Bool {
  every row in rows {
    every post in posts {
      if post.id == row.entry.id and row.under is none and post.parent is some(parent) {
        row.entry.context is some(note)
          and note.relation == :branched_from
          and note.source.link == links.link(pattern, discussion, parent)
          and row.entry.body.contains(context.link_to(note.source.link, language))
      }
    }
  }
}

// A visible answer has a note, unless it answered the post right above it, or both answered their
// comment.
pub spec fn notes_separations(rows: [Row], posts: [Post]) -> Bool {
  every at, row in rows {
    every post in posts {
      if post.id == row.entry.id and post.is_visible() and post.parent is some(parent) {
        row.entry.context is not none
          or (at > 0 and rows[at - 1].entry.id == parent)
          or (at > 0
            and row.under == parent
            and any above in posts { above.id == rows[at - 1].entry.id and above.parent == parent })
      }
    }
  }
}

// A note is about the post that was answered. It has that post's link, author and quote.
pub spec fn cites_fairly(
  rows: [Row],
  posts: [Post],
  discussion: Str,
  pattern: Str,
  removed: RemovedText,
  language: Language?,
) -> Bool {
  every row in rows {
    if row.entry.context is some(note) {
      note.source.link == links.link(pattern, discussion, note.source.post)
        and (any post in posts { post.id == row.entry.id and post.parent == note.source.post })
        and any source in posts {
          cites(note.source, source, posts, discussion, removed, language)
        }
    }
  }
}

// Nothing of a removed post is cited but its id, and any other's quote has been screened.
pub spec fn cites(
  citation: Citation,
  source: Post,
  posts: [Post],
  discussion: Str,
  removed: RemovedText,
  language: Language?,
) -> Bool {
  citation.post == source.id and match source.content {
    :visible(message) => citation.author == message.author
      and citation.quote == excerpt.of(
        message.text,
        discussion,
        removed,
        answers_removed_post(source, posts),
        language,
      )
    :removed(_) => citation.author is none and citation.quote is none
  }
}

pub spec fn answers_removed_post(answer: Post, posts: [Post]) -> Bool {
  any post in posts { answer.parent == post.id and not post.is_visible() }
}

// Every post is in the map of links. It has its own new link if it was moved, and otherwise none.
pub spec fn maps_links(
  map: [LinkRow],
  rows: [Row],
  posts: [Post],
  discussion: Str,
  pattern: Str,
) -> Bool {
  every post in posts {
    any line in map {
      line.discussion == discussion
        and line.post == post.id
        and line.old_link == post.old_link
        and if rows.any(row => row.entry.id == post.id) {
          line.new_link == links.link(pattern, discussion, post.id)
        } else {
          line.new_link is none
        }
    }
  }
}

// Every answer is still a direct reply to its parent, or else it's listed.
pub spec fn lists_losses(
  losses: [LostParent],
  rows: [Row],
  posts: [Post],
  discussion: Str,
) -> Bool {
  every post in posts {
    post.parent is none
      or rows.any(row => row.entry.id == post.id and row.under == post.parent)
      or any line in losses {
        line.discussion == discussion and line.post == post.id and line.old_parent == post.parent
      }
  }
}
