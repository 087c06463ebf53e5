import ./posts { Post }
import ./samples { hidden, visible }

// Writes a bar before each comment, as in "| comment reply reply | comment".
fn outline(posts: [Post]) -> Text {
  tree = Tree.of(posts)
  arrange(tree)
    .map(place => "{if place.is_comment() { "| " } else { "" }}{tree.nodes[place.node].post.id}")
    .join(" ")
}

test "every level becomes a reply to the top-level comment" {
  expect outline([visible("a"), visible("b", "a"), visible("c", "b"), visible("d")])
    == "| a b c | d"
}

test "a removed post stays only if a visible post is below it" {
  expect outline([hidden("a"), hidden("b", "a"), visible("c", "b"), hidden("d", "c")]) == "| a b c"
  expect outline([hidden("a"), hidden("b", "a")]) == ""
}
