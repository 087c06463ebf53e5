// Decides which posts are comments on the new platform, and where the others go.
import ./tree { Tree }

// How many visible posts a side conversation needs to become a comment of its own.
pub type BranchSize = Int where it >= 1

// How the replies under a comment are ordered: as in the tree, or oldest first.
pub type ReplyOrder = branch | time

// Both are positions in the tree. `comment` is the comment that the post is under, or the post
// itself if it's a comment.
pub data Place { node: Size, comment: Size }

pub fn Place.is_comment(self) -> Bool { @node == @comment }

// Each reply is right below its own comment, or below another reply to that comment.
pub spec fn is_in_threads(places: [Place]) -> Bool {
  every at, place in places {
    place.comment == place.node or (at > 0 and places[at - 1].comment == place.comment)
  }
}

// Returns the new discussion from top to bottom: each comment, and then its replies. A removed post
// gets a place only if a visible post is somewhere below it.
pub fn arrange(tree: Tree, promote_at: BranchSize, order: ReplyOrder) -> List<Place> {
  // Every visible post appears once.
  claim every node in 0..tree.nodes.size {
    if tree.nodes[node].post.is_visible() {
      any place in result { place.node == node }
    }
  }

  claim result.all_distinct(place => place.node)

  // The post that it answered is somewhere above it.
  claim every at, place in result {
    place.node < tree.nodes.size
      and if tree.nodes[place.node].parent is some(parent) {
        any above in 0..at { result[above].node == parent }
      }
  }

  claim is_in_threads(result)

  // A top-level post is a comment. An answer is in its parent's thread unless it was promoted, and
  // only a visible post is promoted, since a placeholder couldn't link back.
  claim every place in result {
    if tree.nodes[place.node].parent is some(parent) {
      if place.comment == place.node {
        tree.nodes[place.node].post.is_visible()
      } else {
        result.has(Place { node: parent, comment: place.comment })
      }
    } else {
      place.comment == place.node
    }
  }

  sizes = branch_sizes(tree)
  comments = choose_comments(tree, choose_promoted(tree, sizes, promote_at))
  var places = List<Place>()
  for node, size in sizes {
    if size > 0 { places.push(Place { node, comment: comments[node] }) }
  }

  // In the tree's order, a promoted branch follows the comment that it was taken from.
  turns = choose_turns(tree, comments, order)
  places.sort_by(place => (place.comment, turns[place.node], place.node))
  prove every place in places {
    place.node < sizes.size and sizes[place.node] > 0 and place.comment == comments[place.node]
  }

  prove every node in 0..sizes.size {
    if sizes[node] > 0 {
      any place in places { place.node == node }
    }
  }

  // A post sorts above any later one whose comment is the same or later.
  prove every i in 0..places.size {
    every j in 0..places.size {
      if places[i].comment <= places[j].comment and places[i].node < places[j].node { i < j }
    }
  }

  // That covers a post's parent, which is kept whenever the post is.
  prove every place in places {
    if tree.nodes[place.node].parent is some(parent) {
      parent < place.node and sizes[parent] > 0 and comments[parent] <= place.comment
    }
  }

  // So a reply's parent is above it in the same thread, and nothing else can sort between them.
  prove every at, place in places {
    if place.comment != place.node {
      any above in 0..at { places[above].comment == place.comment }
    }
  }

  places
}

// Counts the visible posts in each post's branch, including that post.
fn branch_sizes(tree: Tree) -> List<Int> {
  claim result.size == tree.nodes.size
  claim every at, node in tree.nodes {
    result[at] >= (if node.post.is_visible() { 1 } else { 0 })
      and if node.parent is some(parent) { result[parent] >= result[at] }
  }

  var sizes = tree.nodes.map(node => if node.post.is_visible() { 1 } else { 0 })
  for at, node in reverse tree.nodes {
    if node.parent is some(parent) { sizes[parent] += sizes[at] }
  }

  sizes
}

// Finds the posts that are promoted. Below each post, the answer with the largest branch carries
// the conversation on, and each other answer starts a side conversation.
fn choose_promoted(tree: Tree, sizes: [Int], promote_at: BranchSize) -> List<Bool> {
  claim result.size == tree.nodes.size
  claim every at, node in tree.nodes {
    if result[at] { node.post.is_visible() }
  }

  main_answers = find_main_answers(tree, sizes)
  var starts_aside = List.filled(tree.nodes.size, false)
  for at, node in tree.nodes {
    if node.parent is some(parent) {
      // A removed post is never promoted, so its main answer starts its side conversation instead.
      takes_over = starts_aside[parent] and not tree.nodes[parent].post.is_visible()
      starts_aside[at] = main_answers[parent] != at or takes_over
    }
  }

  List.filled_by(
    tree.nodes.size,
    at => starts_aside[at] and sizes[at] >= promote_at and tree.nodes[at].post.is_visible(),
  )
}

// Returns each post's answer with the largest branch. A tie goes to the one that ranks first.
fn find_main_answers(tree: Tree, sizes: [Int]) -> List<Size?> {
  var main_answers = List<Size?>.filled(tree.nodes.size, none)
  for at, node in tree.nodes {
    parent = node.parent else continue
    if main_answers[parent] is some(leader) and sizes[leader] >= sizes[at] { continue }
    main_answers[parent] = at
  }

  main_answers
}

// Returns the comment that each post goes under.
fn choose_comments(tree: Tree, is_promoted: [Bool]) -> List<Size> {
  claim result.size == tree.nodes.size
  claim every at, node in tree.nodes {
    result[at] <= at and if node.parent is some(parent) { result[parent] <= result[at] }
  }

  claim every at, node in tree.nodes {
    result[at]
      == if node.parent is some(parent) and not is_promoted[at] { result[parent] } else { at }
  }

  var comments = List<Size>()
  for at, node in tree.nodes {
    comments.push(
      if node.parent is some(parent) and not is_promoted[at] { comments[parent] } else { at }
    )
  }

  comments
}

// When a post comes in its thread. One with no time is late, and a tie keeps the tree's order.
data Turn { is_untimed: Bool, seconds: Int, nanos: Int, node: Size }

Turn is Ordered

fn own_turn(tree: Tree, node: Size, order: ReplyOrder) -> Turn {
  if order == :time
      and tree.nodes[node].post.content is :visible(message)
      and message.created is some(created) {
    (seconds, nanos) = created.to_parts()
    Turn { is_untimed: false, seconds, nanos, node }
  } else {
    Turn { is_untimed: true, seconds: 0, nanos: 0, node }
  }
}

// No answer may come before its post, so each post takes the earliest turn in what its thread has
// of its branch.
fn choose_turns(tree: Tree, comments: [Size], order: ReplyOrder) -> List<Turn> {
  var turns = List.filled_by(tree.nodes.size, node => own_turn(tree, node, order))
  for at, node in reverse tree.nodes {
    if node.parent is some(parent) and comments[at] != at and turns[at] < turns[parent] {
      turns[parent] = turns[at]
    }
  }

  turns
}
