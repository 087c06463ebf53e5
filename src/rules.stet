// The rules that a migration keeps. They compare a discussion's old posts with its new rows, and
// don't mention the tree or the layout, so they hold however those change.
import ./discussion { Row }
import ./posts { Post }

// Every visible post appears once, unchanged, and nothing appears that wasn't a post.
pub spec fn has_each_post_once(rows: [Row], posts: [Post]) -> Bool {
  rows.all_distinct(row => row.entry.id)
    and (every post in posts {
      if post.is_visible() {
        any row in rows { row.entry.shows(post) }
      }
    })
    and every row in rows {
      any post in posts { row.entry.shows(post) }
    }
}

// Every post is below the post that it answered.
pub spec fn is_in_order(rows: [Row], posts: [Post]) -> Bool {
  every at, row in rows {
    every post in posts {
      if post.id == row.entry.id and post.parent is some(parent) {
        any above in 0..at { rows[above].entry.id == parent }
      }
    }
  }
}
