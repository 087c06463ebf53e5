// Turns a whole export into the files that the command writes.
part proofs/migration

import json
import ./context
import ./discussion { Discussion }
import ./export { Export }
import ./layout
import ./links
import ./posts { Language, Post }
import ./records { LinkRow, LostParent }
import ./removed_text { RemovedText }
import ./rules
import ./tree { Tree }

pub data Migration {
  discussions: List<Discussion> = [],
  links: List<LinkRow> = [],
  lost_parents: List<LostParent> = [],
  missing_parents: Int = 0,
}

pub data SharedLink { link: Text }

pub fn Migration.of(
  export: Export,
  link_pattern: Str,
  promote_at: layout.BranchSize,
  order: layout.ReplyOrder,
) -> Migration {
  // Each discussion is there, and keeps the rules.
  claim if succeeds {
    result.discussions.map(moved => moved.id) == export.discussions.keys()
      and every moved in result.discussions {
        keeps_rules(
          moved,
          export.discussions[moved.id],
          link_pattern,
          export.removed_text,
          export.language,
        )
      }
  }

  // The two lists account for each of its posts.
  claim if succeeds {
    every moved in result.discussions {
      is_recorded(
        moved,
        export.discussions[moved.id],
        link_pattern,
        result.links,
        result.lost_parents,
      )
    }
  }

  claim if succeeds { has_no_shared_link(result.links) }

  var migration = Migration {}
  for id, posts in export.discussions {
    invariant every moved in migration.discussions {
      export.discussions.has(moved.id)
        and is_recorded(
          moved,
          export.discussions[moved.id],
          link_pattern,
          migration.links,
          migration.lost_parents,
        )
    }

    spec before = migration
    migration.add(id, posts, link_pattern, promote_at, order, export.removed_text, export.language)
    prove every moved in before.discussions {
      is_recorded(
        moved,
        export.discussions[moved.id],
        link_pattern,
        migration.links,
        migration.lost_parents,
      )
    }
  }

  refuse_shared_links(migration.links)
  migration
}

spec fn keeps_rules(
  moved: Discussion,
  posts: [Post],
  pattern: Str,
  removed: RemovedText,
  language: Language?,
) -> Bool {
  opaque

  rows = discussion.rows(moved.comments)
  rules.has_each_post_once(rows, posts, language)
    and rules.is_in_order(rows, posts)
    and rules.links_back(rows, posts, moved.id, pattern, language)
    and rules.notes_separations(rows, posts)
    and rules.cites_fairly(rows, posts, moved.id, pattern, removed, language)
}

spec fn is_recorded(
  moved: Discussion,
  posts: [Post],
  pattern: Str,
  map: [LinkRow],
  losses: [LostParent],
) -> Bool {
  opaque

  rows = discussion.rows(moved.comments)
  rules.maps_links(map, rows, posts, moved.id, pattern)
    and rules.lists_losses(losses, rows, posts, moved.id)
}

fn Migration.add(
  edit self,
  id: Str,
  posts: [Post],
  link_pattern: Str,
  promote_at: layout.BranchSize,
  order: layout.ReplyOrder,
  removed: RemovedText,
  language: Language?,
) {
  proved require posts.all_distinct(post => post.id)

  claim if succeeds {
    @discussions.last() is some(moved)
      and moved.id == id
      and @discussions == old @discussions + [moved]
      and keeps_rules(moved, posts, link_pattern, removed, language)
      and is_recorded(moved, posts, link_pattern, @links, @lost_parents)
  }

  claim (every line in old @links { @links.has(line) })
    and every line in old @lost_parents { @lost_parents.has(line) }

  tree = Tree.of(posts)
  places = layout.arrange(tree, promote_at, order)
  contexts = context.contexts(id, tree, places, link_pattern, removed, language)
  moved = Discussion.of(id, tree, places, contexts, language)
  proof rows_keep_rules(
    moved, posts, tree, places, contexts, link_pattern, promote_at, order, removed, language,
  )
  @links.append(records.link_rows(id, tree, places, link_pattern))
  @lost_parents.append(records.lost_parents(id, tree, places))
  proof rows_are_recorded(
    moved, posts, tree, places, contexts, link_pattern, language, @links, @lost_parents,
  )
  @discussions.push(moved)
  @missing_parents += posts.count(post => post.content is :removed(:missing))
}

spec fn has_no_shared_link(rows: [LinkRow]) -> Bool {
  every at, row in rows {
    every earlier in 0..at {
      row.new_link is none or row.new_link != rows[earlier].new_link
    }
  }
}

// Ids are unique, but a pattern can run two of them together, as with "a-b" "c" and "a" "b-c".
fn refuse_shared_links(rows: [LinkRow]) {
  claim succeeds == has_no_shared_link(rows)

  var seen = Set<Text>()
  for row in rows {
    link = row.new_link else continue
    if not seen.add(link) { fail SharedLink { link } }
  }
}

// What the run did, for the person who ran it.
pub fn Migration.summary(self) -> Text {
  """
    discussions: {@discussions.size}
    comments: {@count(:comment)} ({@lost_parents.count(lost => lost.reason == :promoted)} promoted)
    replies: {@count(:reply)}
    placeholders: {@count(:placeholder)}
    omitted: {@count(:omitted)}
    lost parents: {@lost_parents.size}
    parents missing from the export: {@missing_parents}
    """
}

fn Migration.count(self, outcome: records.Outcome) -> Int {
  @links.count(row => row.outcome == outcome)
}

// Returns each file's name and contents.
pub fn Migration.files(self) -> List<(Text, Text)> {
  // The JSON stands for these discussions and no others.
  claim any (name, text) in result {
    name == "discussions.json" and json.means(text, @discussions)
  }

  [
    ("discussions.json", json.pretty(json.encode(@discussions)) + "\n"),
    ("links.csv", records.to_csv(@links)),
    ("lost_parents.csv", records.to_csv(@lost_parents)),
  ]
}
