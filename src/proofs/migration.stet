// Joins the claims on the tree, the layout, the notes and the entries into the rules.
part of migration

proof fn rows_keep_rules(
  moved: Discussion,
  posts: [Post],
  tree: Tree,
  places: [layout.Place],
  contexts: [context.Context?],
  link_pattern: Str,
  promote_at: layout.BranchSize,
  order: layout.ReplyOrder,
  removed: RemovedText,
  language: Language?,
) {
  spec id = moved.id
  spec rows = discussion.rows(moved.comments)

  require posts.all_distinct(post => post.id),
    is_permutation(tree.nodes.map(node => node.post), posts)
  require layout.arrange(tree, promote_at, order) returns _
  require layout.arrange(tree, promote_at, order) == places
  require context.contexts(id, tree, places, link_pattern, removed, language) returns _
  require context.contexts(id, tree, places, link_pattern, removed, language) == contexts
  require rows.size == places.size,
    every at, row in rows { row.fills(places[at], tree, contexts[at], language) }

  claim keeps_rules(moved, posts, link_pattern, removed, language)

  // No two nodes share an id, and no two places share a node. Without this the proof is slow.
  prove tree.nodes.map(node => node.post).all_distinct(post => post.id)
  prove every at, row in rows { row.entry.id == tree.nodes[places[at].node].post.id }
  prove rows.all_distinct(row => row.entry.id)

  prove rules.has_each_post_once(rows, posts, language)
  prove rules.is_in_order(rows, posts)

  // An id picks out one post, so what's known of a node is known of the post with its id.
  prove every node in tree.nodes { posts.has(node.post) }
  prove every node in tree.nodes {
    every post in posts {
      if post.id == node.post.id { post == node.post }
    }
  }

  prove every node in tree.nodes {
    rules.answers_removed_post(node.post, posts)
      == (node.parent is some(parent) and not tree.nodes[parent].post.is_visible())
  }

  prove every at, row in rows {
    node = tree.nodes[places[at].node]
    row.entry.id == node.post.id
      and (row.under is none) == places[at].is_comment()
      and (node.parent is none) == (node.post.parent is none)
      and (if node.parent is some(parent) { node.post.parent == tree.nodes[parent].post.id })
  }

  // So the claims on the notes carry over from places to rows.
  prove rules.notes_separations(rows, posts)
  prove rules.cites_fairly(rows, posts, id, link_pattern, removed, language)
}

proof fn rows_are_recorded(
  moved: Discussion,
  posts: [Post],
  tree: Tree,
  places: [layout.Place],
  contexts: [context.Context?],
  pattern: Str,
  language: Language?,
  map: [LinkRow],
  losses: [LostParent],
) {
  spec id = moved.id
  spec rows = discussion.rows(moved.comments)

  require posts.all_distinct(post => post.id),
    is_permutation(tree.nodes.map(node => node.post), posts)
  require contexts.size == rows.size == places.size,
    every at, row in rows { row.fills(places[at], tree, contexts[at], language) }
  require records.link_rows(id, tree, places, pattern) returns _
  require every line in records.link_rows(id, tree, places, pattern) { map.has(line) }
  require records.lost_parents(id, tree, places) returns _
  require every line in records.lost_parents(id, tree, places) { losses.has(line) }

  claim is_recorded(moved, posts, pattern, map, losses)

  prove every post in posts {
    any node in tree.nodes { node.post == post }
  }

  prove tree.nodes.map(node => node.post).all_distinct(post => post.id)
  prove every at, node in tree.nodes {
    rows.any(row => row.entry.id == node.post.id) == places.any(place => place.node == at)
  }

  prove rules.maps_links(records.link_rows(id, tree, places, pattern), rows, posts, id, pattern)
  prove rules.lists_losses(records.lost_parents(id, tree, places), rows, posts, id)
}
