// The two lists that say what became of each post: the map of links, and the lost parents.
import csv
import ./layout { Place }
import ./links
import ./tree { Tree }

pub type Outcome = comment | reply | placeholder | omitted

// A post that was omitted has no new link.
pub data LinkRow {
  discussion: Text,
  post: Text,
  outcome: Outcome,
  old_link: Text?,
  new_link: Text?,
}

pub type Loss = flattened | promoted | omitted

pub data LostParent {
  discussion: Text,
  post: Text,
  old_parent: Text,
  new_parent: Text?,
  reason: Loss,
}

pub LinkRow is csv.Csv
pub LostParent is csv.Csv

pub fn link_rows(discussion: Str, tree: Tree, places: [Place], pattern: Str) -> List<LinkRow> {
  // Each post has a row, and it has a new link just if the post has a place.
  claim result.size == tree.nodes.size
  claim every at, node in tree.nodes {
    row = result[at]
    row.discussion == discussion
      and row.post == node.post.id
      and row.old_link == node.post.old_link
      and if places.any(place => place.node == at) {
        row.new_link == links.link(pattern, discussion, node.post.id)
      } else {
        row.new_link is none
      }
  }

  var rows = List<LinkRow>()
  for at, place in place_of_each(tree, places) {
    post = tree.nodes[at].post
    outcome: Outcome = match place {
      none => :omitted
      some(_) if not post.is_visible() => :placeholder
      some(kept) => if kept.is_comment() { :comment } else { :reply }
    }

    new_link = place.map(_ => links.link(pattern, discussion, post.id))
    rows.push(LinkRow { discussion, post: post.id, outcome, old_link: post.old_link, new_link })
  }

  rows
}

// Lists each post that had a parent, and isn't a direct reply to it any more.
pub fn lost_parents(discussion: Str, tree: Tree, places: [Place]) -> List<LostParent> {
  // No loss is left out.
  claim every at, node in tree.nodes {
    if node.parent is some(parent) and not places.has(Place { node: at, comment: parent }) {
      any row in result {
        row.discussion == discussion
          and row.post == node.post.id
          and row.old_parent == node.post.parent
      }
    }
  }

  // And nothing else is listed.
  claim if places.all_distinct(place => place.node) {
    every row in result {
      any at, node in tree.nodes {
        row.post == node.post.id
          and node.parent is some(parent)
          and not places.has(Place { node: at, comment: parent })
      }
    }
  }

  var rows = List<LostParent>()
  for at, place in place_of_each(tree, places) {
    parent = tree.nodes[at].parent else continue
    var new_parent: Text? = none, reason = Loss.omitted
    if place is some(kept) {
      if kept.comment == parent { continue }
      if not kept.is_comment() { new_parent = tree.nodes[kept.comment].post.id }
      reason = if kept.is_comment() { :promoted } else { :flattened }
    }

    post = tree.nodes[at].post.id
    rows.push(LostParent {
      discussion,
      post,
      old_parent: tree.nodes[parent].post.id,
      new_parent,
      reason,
    })
  }

  rows
}

fn place_of_each(tree: Tree, places: [Place]) -> List<Place?> {
  claim result.size == tree.nodes.size
  claim every at, found in result {
    if found is some(place) {
      place.node == at and places.has(place)
    } else {
      every place in places { place.node != at }
    }
  }

  var found = List<Place?>.filled(tree.nodes.size, none)
  for place in places { found[place.node] = place }
  found
}

pub fn to_csv<T: csv.Csv>(rows: [T]) -> Text {
  var writer = csv.Writer.for_programs(',', line_ending: :lf)
  writer.write_header<T>()
  for row in rows {
    writer.write_record(row) catch e { panic("every field fits a cell: {e}") }
  }

  writer.take_text()
}
