// Decides which posts are comments on the new platform, and where the others go.
import time
import ./tree { Tree }

// How many visible posts a side conversation needs to become a comment of its own.
pub type BranchSize = Int where it >= 1

// How the replies under a comment are ordered: as in the tree, or oldest first.
pub type ReplyOrder = branch | time

// Both are positions in the tree. `comment` is the comment that the post is under, or the post
// itself if it's a comment.
pub data Place { node: Size, comment: Size }

pub fn Place.is_comment(self) -> Bool { @node == @comment }

// Each reply is right below its own comment, or below another reply to that comment.
pub spec fn is_in_threads(places: [Place]) -> Bool {
  every at, place in places {
    place.comment == place.node or (at > 0 and places[at - 1].comment == place.comment)
  }
}

spec fn time_of(tree: Tree, node: Size) -> time.Timestamp? {
  :visible(message) = tree.nodes[node].post.content else return none
  message.created
}

// The older post is due first, and one with no time last. A tie keeps the tree's order.
spec fn is_due_before(tree: Tree, a: Size, b: Size, order: ReplyOrder) -> Bool {
  if order == :branch or time_of(tree, a) == time_of(tree, b) { return a < b }
  first = time_of(tree, a) else return false
  second = time_of(tree, b) else return true
  first < second
}

// The post at `node` is the one at `start`, or is somewhere below it.
spec fn is_in_branch(tree: Tree, node: Size, start: Size) -> Bool {
  decreases node

  node == start
    or (node < tree.nodes.size
      and tree.nodes[node].parent is some(parent)
      and parent < node
      and is_in_branch(tree, parent, start))
}

// Returns the new discussion from top to bottom: each comment, and then its replies. A removed post
// gets a place only if a visible post is somewhere below it.
pub fn arrange(tree: Tree, promote_at: BranchSize, order: ReplyOrder) -> List<Place> {
  // Every visible post appears once.
  claim every node in 0..tree.nodes.size {
    if tree.nodes[node].post.is_visible() {
      any place in result { place.node == node }
    }
  }

  claim result.all_distinct(place => place.node)

  // The post that it answered is somewhere above it.
  claim every at, place in result {
    place.node < tree.nodes.size
      and if tree.nodes[place.node].parent is some(parent) {
        any above in 0..at { result[above].node == parent }
      }
  }

  claim is_in_threads(result)

  // A top-level post is a comment. An answer is in its parent's thread unless it was promoted, and
  // only a visible post is promoted, since a placeholder couldn't link back.
  claim every place in result {
    if tree.nodes[place.node].parent is some(parent) {
      if place.comment == place.node {
        tree.nodes[place.node].post.is_visible()
      } else {
        result.has(Place { node: parent, comment: place.comment })
      }
    } else {
      place.comment == place.node
    }
  }

  // Which posts are kept, and under which comments, is decided without the order.
  spec counts = branch_sizes(tree)
  spec chosen = choose_comments(tree, choose_promoted(tree, counts, promote_at))
  claim every place in result {
    counts[place.node] > 0 and place.comment == chosen[place.node]
  }

  claim every node, count in counts {
    if count > 0 { result.has(Place { node, comment: chosen[node] }) }
  }

  // The comments are in the tree's order, however their replies are.
  claim every at, place in result {
    every above in 0..at { result[above].comment <= place.comment }
  }

  // A post is above one that's due before it only if its own branch has that one, or has a post in
  // the same thread that's due sooner still.
  claim every at, place in result {
    every above in 0..at {
      if result[above].comment == place.comment {
        any cause in result {
          cause.comment == place.comment
            and is_in_branch(tree, cause.node, result[above].node)
            and (cause.node == place.node or is_due_before(tree, cause.node, place.node, order))
        }
      }
    }
  }

  sizes = branch_sizes(tree)
  comments = choose_comments(tree, choose_promoted(tree, sizes, promote_at))
  var places = List<Place>()
  for node, size in sizes {
    if size > 0 { places.push(Place { node, comment: comments[node] }) }
  }

  turns = List.filled_by(tree.nodes.size, node => own_turn(tree, node, order))
  earliest = find_earliest(tree, comments, turns)

  // In the tree's order, a promoted branch follows the comment that it was taken from. No answer
  // may come before its post, so a post takes the earliest turn in its branch.
  places.sort_by(place => (place.comment, turns[earliest[place.node]], place.node))
  prove every place in places {
    place.node < sizes.size and sizes[place.node] > 0 and place.comment == comments[place.node]
  }

  prove every node in 0..sizes.size {
    if sizes[node] > 0 {
      any place in places { place.node == node }
    }
  }

  // A post sorts above its answers, whether or not they're in its thread.
  prove every i in 0..places.size {
    every j in 0..places.size {
      if tree.nodes[places[j].node].parent == places[i].node { i < j }
    }
  }

  // And a post's parent is kept whenever the post is.
  prove every place in places {
    if tree.nodes[place.node].parent is some(parent) {
      parent < place.node and sizes[parent] > 0 and comments[parent] <= place.comment
    }
  }

  // So a reply's parent is above it in the same thread, and nothing else can sort between them.
  prove every at, place in places {
    if place.comment != place.node {
      any above in 0..at { places[above].comment == place.comment }
    }
  }

  // In a thread, a post took a turn that's no later than the own turn of any post below it.
  prove every at, place in places {
    every above in 0..at {
      if places[above].comment == place.comment {
        turns[earliest[places[above].node]] <= turns[place.node]
      }
    }
  }

  // The post whose turn another took has a time, so it's visible, and has a place in that thread.
  prove every at, found in earliest { found == at or tree.nodes[found].post.is_visible() }
  prove every place in places {
    cause = earliest[place.node]
    sizes[cause] > 0 and places.has(Place { node: cause, comment: place.comment })
  }

  // And turns compare as times do.
  prove every a in 0..tree.nodes.size {
    every b in 0..tree.nodes.size {
      if turns[a] <= turns[b] { a == b or is_due_before(tree, a, b, order) }
    }
  }

  places
}

// The order of replies moves no post to another comment, and doesn't change which are kept.
pub proof fn order_moves_no_post(tree: Tree, promote_at: BranchSize, a: ReplyOrder, b: ReplyOrder) {
  claim if branch_sizes(tree) returns _
      and arrange(tree, promote_at, a) returns first
      and arrange(tree, promote_at, b) returns second {
    every place in first { second.has(place) }
  }
}

// Counts the visible posts in each post's branch, including that post.
fn branch_sizes(tree: Tree) -> List<Int> {
  claim result.size == tree.nodes.size
  claim every at, node in tree.nodes {
    result[at] >= (if node.post.is_visible() { 1 } else { 0 })
      and if node.parent is some(parent) { result[parent] >= result[at] }
  }

  var sizes = tree.nodes.map(node => if node.post.is_visible() { 1 } else { 0 })
  for at, node in reverse tree.nodes {
    if node.parent is some(parent) { sizes[parent] += sizes[at] }
  }

  sizes
}

// Finds the posts that are promoted. Below each post, the answer with the largest branch carries
// the conversation on, and each other answer starts a side conversation.
fn choose_promoted(tree: Tree, sizes: [Int], promote_at: BranchSize) -> List<Bool> {
  claim result.size == tree.nodes.size
  claim every at, node in tree.nodes {
    if result[at] { node.post.is_visible() }
  }

  main_answers = find_main_answers(tree, sizes)
  var starts_aside = List.filled(tree.nodes.size, false)
  for at, node in tree.nodes {
    if node.parent is some(parent) {
      // A removed post is never promoted, so its main answer starts its side conversation instead.
      takes_over = starts_aside[parent] and not tree.nodes[parent].post.is_visible()
      starts_aside[at] = main_answers[parent] != at or takes_over
    }
  }

  List.filled_by(
    tree.nodes.size,
    at => starts_aside[at] and sizes[at] >= promote_at and tree.nodes[at].post.is_visible(),
  )
}

// Returns each post's answer with the largest branch. A tie goes to the one that ranks first.
fn find_main_answers(tree: Tree, sizes: [Int]) -> List<Size?> {
  var main_answers = List<Size?>.filled(tree.nodes.size, none)
  for at, node in tree.nodes {
    parent = node.parent else continue
    if main_answers[parent] is some(leader) and sizes[leader] >= sizes[at] { continue }
    main_answers[parent] = at
  }

  main_answers
}

// Returns the comment that each post goes under.
fn choose_comments(tree: Tree, is_promoted: [Bool]) -> List<Size> {
  claim result.size == tree.nodes.size
  claim every at, node in tree.nodes {
    result[at] <= at and if node.parent is some(parent) { result[parent] <= result[at] }
  }

  claim every at, node in tree.nodes {
    result[at]
      == if node.parent is some(parent) and not is_promoted[at] { result[parent] } else { at }
  }

  var comments = List<Size>()
  for at, node in tree.nodes {
    comments.push(
      if node.parent is some(parent) and not is_promoted[at] { comments[parent] } else { at }
    )
  }

  comments
}

// When a post comes in its thread. One with no time is late, and a tie keeps the tree's order.
data Turn { is_untimed: Bool, seconds: Int, nanos: Int, node: Size }

Turn is Ordered

fn own_turn(tree: Tree, node: Size, order: ReplyOrder) -> Turn {
  if order == :time
      and tree.nodes[node].post.content is :visible(message)
      and message.created is some(created) {
    (seconds, nanos) = created.to_parts()
    Turn { is_untimed: false, seconds, nanos, node }
  } else {
    Turn { is_untimed: true, seconds: 0, nanos: 0, node }
  }
}

// Returns, for each post, the one with the earliest turn in what its thread has of its branch.
fn find_earliest(tree: Tree, comments: [Size], turns: [Turn]) -> List<Size> {
  require comments.size == turns.size == tree.nodes.size

  claim result.size == tree.nodes.size
  claim every at, found in result {
    at <= found < tree.nodes.size
      and comments[found] == comments[at]
      and is_in_branch(tree, found, at)
  }

  claim every at, node in tree.nodes {
    turns[result[at]] <= turns[at]
      and if node.parent is some(parent) and comments[at] == comments[parent] {
        turns[result[parent]] <= turns[result[at]]
      }
  }

  var earliest = List<Size>.filled_by(tree.nodes.size, at => at)
  for at, node in reverse tree.nodes {
    parent = node.parent else continue
    if comments[at] == comments[parent] and turns[earliest[at]] < turns[earliest[parent]] {
      proof is_in_parents_branch(tree, earliest[at], at, parent)
      earliest[parent] = earliest[at]
    }
  }

  earliest
}

proof fn is_in_parents_branch(tree: Tree, node: Size, start: Size, parent: Size) {
  require start < tree.nodes.size,
    tree.nodes[start].parent == parent,
    is_in_branch(tree, node, start)

  claim is_in_branch(tree, node, parent)
  decreases node

  if node != start and tree.nodes[node].parent is some(above) {
    is_in_parents_branch(tree, above, start, parent)
  }
}
