import time
import ./posts { Message, Post }
import ./samples { hidden, visible }

// Writes a bar before each comment, as in "| comment reply reply | comment".
fn outline(posts: [Post], promote_at: BranchSize = 2, order: ReplyOrder = :branch) -> Text {
  tree = Tree.of(posts)
  arrange(tree, promote_at, order)
    .map(place => "{if place.is_comment() { "| " } else { "" }}{tree.nodes[place.node].post.id}")
    .join(" ")
}

test "every level becomes a reply to the top-level comment" {
  expect outline([visible("a"), visible("b", "a"), visible("c", "b"), visible("d")])
    == "| a b c | d"
}

test "a removed post stays only if a visible post is below it" {
  expect outline([hidden("a"), hidden("b", "a"), visible("c", "b"), hidden("d", "c")]) == "| a b c"
  expect outline([hidden("a"), hidden("b", "a")]) == ""
}

// Posts that each answer the one before, starting below `parent`. Each letter is an id.
fn chain(parent: Str, ids: Str) -> List<Post> {
  List.filled_by(
    ids.size,
    at => visible(ids[at..at + 1], if at == 0 { parent } else { ids[at - 1..at] }),
  )
}

test "a long exchange isn't a side conversation" {
  expect outline(chain("", "abcdefg"), 1) == "| a b c d e f g"
}

test "a side conversation is promoted once it's large enough, and follows its comment" {
  posts = chain("", "ab") + chain("b", "xyz") + chain("b", "cdef") + chain("", "q")
  expect outline(posts, 3) == "| a b c d e f | x y z | q"
  expect outline(posts, 4) == "| a b x y z c d e f | q"
}

test "of two equal branches, the one with more votes stays" {
  posts = chain("", "abc") + [visible("x", "a", votes: 1), visible("y", "x")]
  expect outline(posts) == "| a x y | b c"
}

test "a side conversation can have one of its own" {
  expect outline(chain("", "abcdefgh") + chain("a", "mnop") + chain("m", "xy"))
    == "| a b c d e f g h | m n o p | x y"
}

test "removed posts don't count toward a promotion, and aren't promoted" {
  trunk = chain("", "abcd")
  expect outline(trunk + [visible("x", "a"), hidden("y", "x")]) == "| a b c d x"
  expect outline(trunk + [hidden("x", "a")] + chain("x", "yz")) == "| a b c d x | y z"
}

fn dated(id: Str, parent: Str, created: Str) -> Post {
  message = Message { author: id, text: "Some words", created: time.Timestamp.parse(created) }
  Post { ..visible(id, parent), content: :visible(message) }
}

fn at_hour(id: Str, parent: Str, hour: Int) -> Post {
  dated(id, parent, "2024-03-01T{hour.zero_pad(2)}:00:00Z")
}

test "by time, replies are compared to the nanosecond, in any year" {
  posts = [
    visible("a"),
    visible("u", "a"),
    dated("f", "a", "9999-12-31T23:59:59.999999999Z"),
    dated("e", "a", "1970-01-01T00:00:00.000000002Z"),
    dated("d", "a", "1970-01-01T00:00:00.000000001Z"),
    dated("c", "a", "1969-12-31T23:59:59.75Z"),
    dated("b", "a", "1969-12-31T23:59:59.25Z"),
    dated("z", "a", "0000-01-01T00:00:00Z"),
  ]

  expect outline(posts, 9, :time) == "| a z b c d e f u"
}

test "by time, a reply moves up to just before an older answer, and no further" {
  late = each(at_hour("p", "a", 9), visible("p", "a"), hidden("p", "a"))
  others = [at_hour("a", "", 8), at_hour("x", "a", 1), at_hour("y", "a", 3), visible("z", "a")]
  expect outline(others + [copy late, at_hour("q", "p", 2), at_hour("r", "p", 4)], 9, :time)
    == "| a x p q y r z"
  expect outline(others + [copy late, hidden("q", "p"), at_hour("r", "q", 2)], 9, :time)
    == "| a x p q r y z"
}

test "by time, an answer that was promoted or omitted moves nothing" {
  thread = [visible("a"), at_hour("b", "a", 5), at_hour("c", "b", 6), at_hour("x", "a", 3)]
  posts = thread + chain("c", "de") + [at_hour("p", "b", 1), at_hour("q", "p", 0), hidden("h", "b")]
  expect outline(posts, 2, :time) == "| a x b c d e | p q"
}
