import ./layout
import ./samples { hidden, visible }

// Each note, after the id of the post that it's added to.
fn notes(posts: [Post], promote_at: layout.BranchSize = 5) -> List<Text> {
  tree = Tree.of(posts)
  places = layout.arrange(tree, promote_at)
  var found = List<Text>()
  for at, context in contexts("d", tree, places, `/{post}`, RemovedText.new()) {
    if context is some(note) {
      found.push("{tree.nodes[places[at].node].post.id} {note.markdown()}")
    }
  }

  found
}

test "a chain of answers needs no notes, and nor does a flat thread" {
  expect notes([visible("a"), visible("b", "a"), visible("c", "b"), visible("d", "c")]) == []
  expect notes([visible("a"), visible("b", "a"), visible("c", "a"), visible("d", "a")]) == []
}

test "a reply gets a note when another conversation comes between it and its parent" {
  expect notes([
    visible("a"),
    visible("b", "a"),
    visible("c", "b"),
    visible("d", "b"),
    visible("e", "a"),
    visible("f", "a"),
  ]) == ["d > In reply to [B](/b): “Some words”", "e > In reply to [A](/a): “Some words”"]
}

test "a note doesn't name the author of a removed post, and a placeholder gets no note" {
  expect notes([
    visible("a"),
    hidden("b", "a"),
    visible("c", "b"),
    visible("d", "b"),
    hidden("e", "b"),
    visible("f", "e"),
  ]) == ["d > In reply to [a removed post](/b)"]
}

test "a promoted branch links back, even from right below its parent or to a removed post" {
  expect notes([visible("a"), visible("b", "a"), visible("c", "a")], promote_at: 1)
    == ["c > Branched from [A](/a): “Some words”"]
  expect notes([hidden("a"), visible("b", "a"), visible("c", "a")], promote_at: 1)
    == ["c > Branched from [a removed post](/a)"]
}

test "a quote can't add markup, or repeat what its post quoted from a removed one" {
  expect notes([
    hidden("a"),
    visible("b", "a", text: `[Don't](x) say "that"`),
    visible("c", "b"),
    visible("d", "b"),
  ]) == [`d > In reply to [B](/b): “\[Don't\](x) say…”`]
}

expect escape("x](/evil)\n\n<b>é*") == `x\](/evil) \<b\>é\*`
