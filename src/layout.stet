// Decides which posts are comments on the new platform, and where the others go.
import ./tree { Tree }

// Both are positions in the tree. `comment` is the comment that the post is under, or the post
// itself if it's a comment.
pub data Place { node: Size, comment: Size }

pub fn Place.is_comment(self) -> Bool { @node == @comment }

// Returns the new discussion from top to bottom: each comment, and then its replies. A removed post
// gets a place only if a visible post is somewhere below it.
pub fn arrange(tree: Tree) -> List<Place> {
  sizes = branch_sizes(tree)
  comments = choose_comments(tree)
  var places = List<Place>()
  for node, size in sizes {
    if size > 0 { places.push(Place { node, comment: comments[node] }) }
  }

  places
}

// Counts the visible posts in each post's branch, including that post.
fn branch_sizes(tree: Tree) -> List<Int> {
  var sizes = tree.nodes.map(node => if node.post.is_visible() { 1 } else { 0 })
  for at, node in reverse tree.nodes {
    if node.parent is some(parent) { sizes[parent] += sizes[at] }
  }

  sizes
}

// Returns the comment that each post goes under.
fn choose_comments(tree: Tree) -> List<Size> {
  var comments = List<Size>()
  for at, node in tree.nodes {
    comments.push(if node.parent is some(parent) { comments[parent] } else { at })
  }

  comments
}
