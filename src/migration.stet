// Turns a whole export into the files that the command writes.
import json
import ./context
import ./discussion { Discussion }
import ./export { Export }
import ./layout
import ./records { LinkRow, LostParent }
import ./tree { Tree }

pub data Migration {
  discussions: List<Discussion> = [],
  links: List<LinkRow> = [],
  lost_parents: List<LostParent> = [],
}

pub data SharedLink { link: Text }

pub fn Migration.of(export: Export, link_pattern: Str, promote_at: layout.BranchSize) -> Migration {
  var migration = Migration {}
  for id, posts in export.discussions {
    tree = Tree.of(posts)
    places = layout.arrange(tree, promote_at)
    contexts = context.contexts(id, tree, places, link_pattern, export.removed_text)
    migration.discussions.push(Discussion.of(id, tree, places, contexts))
    migration.links.append(records.link_rows(id, tree, places, link_pattern))
    migration.lost_parents.append(records.lost_parents(id, tree, places))
  }

  refuse_shared_links(migration.links)
  migration
}

// Ids are unique, but a pattern can run two of them together, as with "a-b" "c" and "a" "b-c".
fn refuse_shared_links(rows: [LinkRow]) {
  var seen = Set<Text>()
  for row in rows {
    link = row.new_link else continue
    if not seen.add(link) { fail SharedLink { link } }
  }
}

// Returns each file's name and contents.
pub fn Migration.files(self) -> List<(Text, Text)> {
  [
    ("discussions.json", json.pretty(json.encode(@discussions)) + "\n"),
    ("links.csv", records.to_csv(@links)),
    ("lost_parents.csv", records.to_csv(@lost_parents)),
  ]
}
