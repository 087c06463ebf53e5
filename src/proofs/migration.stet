// Joins the claims on the tree, the layout, the notes and the entries into the rules.
part of migration

proof fn rows_keep_rules(
  moved: Discussion,
  posts: [Post],
  tree: Tree,
  places: [layout.Place],
  contexts: [context.Context?],
  link_pattern: Str,
  promote_at: layout.BranchSize,
  removed: RemovedText,
) {
  spec id = moved.id
  spec rows = discussion.rows(moved.comments)

  require posts.all_distinct(post => post.id),
    is_permutation(tree.nodes.map(node => node.post), posts)
  require layout.arrange(tree, promote_at) returns _, layout.arrange(tree, promote_at) == places
  require context.contexts(id, tree, places, link_pattern, removed) returns _
  require context.contexts(id, tree, places, link_pattern, removed) == contexts
  require rows.size == places.size,
    every at, row in rows { row.fills(places[at], tree, contexts[at]) }

  claim keeps_rules(moved, posts, link_pattern, removed)

  prove rules.has_each_post_once(rows, posts)
  prove rules.is_in_order(rows, posts)

  // An id picks out one post, so what's known of a node is known of the post with its id.
  prove every node in tree.nodes { posts.has(node.post) }
  prove every node in tree.nodes {
    every post in posts {
      if post.id == node.post.id { post == node.post }
    }
  }

  prove every node in tree.nodes {
    rules.answers_removed_post(node.post, posts)
      == (node.parent is some(parent) and not tree.nodes[parent].post.is_visible())
  }

  prove every at, row in rows {
    node = tree.nodes[places[at].node]
    row.entry.id == node.post.id
      and (row.under is none) == places[at].is_comment()
      and (node.parent is none) == (node.post.parent is none)
      and (if node.parent is some(parent) { node.post.parent == tree.nodes[parent].post.id })
  }

  prove every at, row in rows {
    post = tree.nodes[places[at].node].post
    if post.is_visible() and post.parent is some(parent) {
      row.entry.context is not none
        or row.under == parent
        or (at > 0 and rows[at - 1].entry.id == parent)
    }
  }

  prove every at, row in rows {
    post = tree.nodes[places[at].node].post
    if row.under is none and post.parent is some(parent) {
      row.entry.context is some(note)
        and note.relation == :branched_from
        and note.source.post == parent
        and note.source.link == links.link(link_pattern, id, parent)
        and row.entry.body.contains("](" + note.source.link + ")")
    }
  }

  prove rules.links_back(rows, posts, id, link_pattern)
  prove rules.notes_separations(rows, posts)
  prove rules.cites_fairly(rows, posts, id, link_pattern, removed)
}

proof fn rows_are_recorded(
  moved: Discussion,
  posts: [Post],
  tree: Tree,
  places: [layout.Place],
  contexts: [context.Context?],
  pattern: Str,
  map: [LinkRow],
  losses: [LostParent],
) {
  spec id = moved.id
  spec rows = discussion.rows(moved.comments)

  require posts.all_distinct(post => post.id),
    is_permutation(tree.nodes.map(node => node.post), posts)
  require contexts.size == rows.size == places.size,
    every at, row in rows { row.fills(places[at], tree, contexts[at]) }
  require records.link_rows(id, tree, places, pattern) returns _
  require every line in records.link_rows(id, tree, places, pattern) { map.has(line) }
  require records.lost_parents(id, tree, places) returns _
  require every line in records.lost_parents(id, tree, places) { losses.has(line) }

  claim is_recorded(moved, posts, pattern, map, losses)

  prove every post in posts {
    any node in tree.nodes { node.post == post }
  }

  prove tree.nodes.map(node => node.post).all_distinct(post => post.id)
  prove every at, row in rows { row.entry.id == tree.nodes[places[at].node].post.id }
  prove every at, node in tree.nodes {
    rows.any(row => row.entry.id == node.post.id) == places.any(place => place.node == at)
  }

  prove every at, node in tree.nodes {
    if node.parent is some(parent) and places.has(layout.Place { node: at, comment: parent }) {
      rows.any(row => row.entry.id == node.post.id and row.under == node.post.parent)
    }
  }

  prove rules.maps_links(records.link_rows(id, tree, places, pattern), rows, posts, id, pattern)
  prove rules.lists_losses(records.lost_parents(id, tree, places), rows, posts, id)
  stays_recorded(
    moved,
    posts,
    pattern,
    records.link_rows(id, tree, places, pattern),
    records.lost_parents(id, tree, places),
    map,
    losses,
  )
}

proof fn stays_recorded(
  moved: Discussion,
  posts: [Post],
  pattern: Str,
  map: [LinkRow],
  losses: [LostParent],
  longer_map: [LinkRow],
  more_losses: [LostParent],
) {
  require is_recorded(moved, posts, pattern, map, losses)
  require every line in map { longer_map.has(line) }
  require every line in losses { more_losses.has(line) }
  claim is_recorded(moved, posts, pattern, longer_map, more_losses)
}
