// Turns a whole export into the files that the command writes.
import json
import ./discussion { Discussion }
import ./export { Export }
import ./layout
import ./tree { Tree }

pub data Migration { discussions: List<Discussion> = [] }

pub fn Migration.of(export: Export) -> Migration {
  var migration = Migration {}
  for id, posts in export.discussions {
    tree = Tree.of(posts)
    migration.discussions.push(Discussion.of(id, tree, layout.arrange(tree)))
  }

  migration
}

// Returns each file's name and contents.
pub fn Migration.files(self) -> List<(Text, Text)> {
  [("discussions.json", json.pretty(json.encode(@discussions)) + "\n")]
}
