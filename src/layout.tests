import ./posts { Post }
import ./samples { hidden, visible }

// Writes a bar before each comment, as in "| comment reply reply | comment".
fn outline(posts: [Post], promote_at: BranchSize = 2) -> Text {
  tree = Tree.of(posts)
  arrange(tree, promote_at)
    .map(place => "{if place.is_comment() { "| " } else { "" }}{tree.nodes[place.node].post.id}")
    .join(" ")
}

test "every level becomes a reply to the top-level comment" {
  expect outline([visible("a"), visible("b", "a"), visible("c", "b"), visible("d")])
    == "| a b c | d"
}

test "a removed post stays only if a visible post is below it" {
  expect outline([hidden("a"), hidden("b", "a"), visible("c", "b"), hidden("d", "c")]) == "| a b c"
  expect outline([hidden("a"), hidden("b", "a")]) == ""
}

// Posts that each answer the one before, starting below `parent`. Each letter is an id.
fn chain(parent: Str, ids: Str) -> List<Post> {
  List.filled_by(
    ids.size,
    at => visible(ids[at..at + 1], if at == 0 { parent } else { ids[at - 1..at] }),
  )
}

test "a long exchange isn't a side conversation" {
  expect outline(chain("", "abcdefg"), 1) == "| a b c d e f g"
}

test "a side conversation is promoted once it's large enough, and follows its comment" {
  posts = chain("", "ab") + chain("b", "xyz") + chain("b", "cdef") + chain("", "q")
  expect outline(posts, 3) == "| a b c d e f | x y z | q"
  expect outline(posts, 4) == "| a b x y z c d e f | q"
}

test "of two equal branches, the one with more votes stays" {
  posts = chain("", "abc") + [visible("x", "a", votes: 1), visible("y", "x")]
  expect outline(posts) == "| a x y | b c"
}

test "a side conversation can have one of its own" {
  expect outline(chain("", "abcdefgh") + chain("a", "mnop") + chain("m", "xy"))
    == "| a b c d e f g h | m n o p | x y"
}

test "removed posts don't count toward a promotion, and aren't promoted" {
  trunk = chain("", "abcd")
  expect outline(trunk + [visible("x", "a"), hidden("y", "x")]) == "| a b c d x"
  expect outline(trunk + [hidden("x", "a")] + chain("x", "yz")) == "| a b c d x | y z"
}
