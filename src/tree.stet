// One discussion's posts, in the order in which they're best read.
import ./posts { Post }

// `parent` is the position in the tree of the post that this one answered.
pub data Node { post: Post, parent: Size? }

// Each post is followed by its whole branch, and then by its next sibling.
pub type Tree { pub readonly nodes: List<Node> }
  claim every at, node in @nodes { points_back(node, @nodes, at) }
  claim every node in @nodes {
    if node.parent is some(parent) { is_answered_next(@nodes, parent) }
  }

// The node's parent is at a position below `before`, and it's the post that the export named.
spec fn points_back(node: Node, nodes: [Node], before: Int) -> Bool {
  parent = node.parent else return node.post.parent is none
  parent < before <= nodes.size and node.post.parent == nodes[parent].post.id
}

spec fn is_answered_next(nodes: [Node], at: Int) -> Bool {
  0 <= at and at + 1 < nodes.size and nodes[at + 1].parent == at
}

spec fn copies(nodes: [Node], post: Post) -> Int { nodes.count(node => node.post == post) }

spec fn waiting(answers: Map<Text?, List<Post>>, post: Post) -> Int {
  if answers.get(post.parent) is some(group) { group.count_of(post) } else { 0 }
}

// Following this post's parents never leads to a top-level post.
pub data Unrooted { post: Text }

pub fn Tree.of(posts: [Post]) -> Tree {
  // No post is lost, repeated or changed.
  claim if succeeds {
    every post: Post { copies(result.nodes, post) == posts.count_of(post) }
  }

  claim if succeeds { is_permutation(result.nodes.map(node => node.post), posts) }

  var ranked = copy posts
  ranked.sort_with(ranks_above)

  // This uses a stack and not recursion, since a discussion may be any number of levels deep.
  var answers = ranked.group_by(post => post.parent), nodes = List<Node>(), stack = List<Node>()
  prove every post: Post { ranked.count_of(post) == posts.count_of(post) }
  prove every post: Post { waiting(answers, post) == ranked.count_of(post) }
  stack_answers(edit stack, answers.swap_remove(none) else [], none)
  while stack.pop() is some(node) {
    invariant every at, placed in nodes { points_back(placed, nodes, at) }
    invariant every stacked in stack { points_back(stacked, nodes, nodes.size) }
    invariant every placed in nodes {
      if placed.parent is some(parent) { is_answered_next(nodes, parent) }
    }

    // If the latest post has answers, one of them is on top.
    invariant every stacked in stack {
      if stacked.parent is some(parent) {
        is_answered_next(nodes, parent)
          or (parent == nodes.size - 1 and stack[stack.size - 1].parent == parent)
      }
    }

    invariant every parent, group in answers {
      every post in group { post.parent == parent }
    }

    invariant every post: Post {
      copies(nodes, post) + copies(stack, post) + waiting(answers, post) == posts.count_of(post)
    }

    stack_answers(edit stack, answers.swap_remove(node.post.id) else [], nodes.size)
    nodes.push(node)
  }

  for post in posts {
    if answers.has(post.parent) { fail Unrooted { post: post.id } }
  }

  Tree { nodes }
}

// Leaves the first answer on top.
fn stack_answers(edit stack: List<Node>, answers: [Post], parent: Size?) {
  claim every node in stack {
    (old stack).has(node) or (answers.has(node.post) and node.parent == parent)
  }

  claim every post: Post {
    copies(stack, post) == copies(old stack, post) + answers.count_of(post)
  }

  claim if answers.is_empty() { stack == old stack } else { stack.last()?.parent == parent }

  for post in reverse answers { stack.push(Node { post, parent }) }
}

// Orders the answers to one post: most votes first, then the oldest, with removed posts last.
fn ranks_above(a: Post, b: Post) -> Bool {
  :visible(first) = a.content else return false
  :visible(second) = b.content else return true
  if first.votes != second.votes { return first.votes > second.votes }
  first_time = first.created else return false
  second_time = second.created else return true
  first_time < second_time
}
