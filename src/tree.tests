import time
import ./posts { Message }
import ./samples { hidden, visible }

fn order(posts: [Post]) -> Text { Tree.of(posts).nodes.map(node => node.post.id).join(" ") }

fn written_at(id: Str, created: Str) -> Post {
  message = Message { author: "A", text: "", created: time.Timestamp.parse(created) }
  Post { id, parent: none, content: :visible(message) }
}

test "a branch stays together, whatever the order of the export" {
  posts = [visible("d", "b", 99), visible("c", "a", 1), visible("b", "a", 2), visible("a")]
  expect order(posts) == "a b d c"
  expect Tree.of(posts).nodes.map(node => node.parent) == [none, 0, 1, 0]
}

test "siblings go by votes, and removed ones come last" {
  expect order([
    hidden("a"),
    visible("b", votes: Int.min_value()),
    visible("c"),
    visible("d", votes: Int.max_value()),
  ]) == "d c b a"
}

test "a tie goes to the older post, and then to the earlier line" {
  expect order([
    visible("z"),
    visible("y"),
    written_at("far", "9999-01-01T00:00:00Z"),
    written_at("new", "2020-01-01T09:00:00Z"),
    written_at("old", "2020-01-01T10:00:00+05:00"),
  ]) == "old new far z y"
}

test "parents that go round in a circle are refused" {
  expect Tree.of([visible("a", "a")]) fails Unrooted { post: "a" }
  expect Tree.of([visible("a"), visible("b", "c"), visible("c", "b")]) fails Unrooted { post: "b" }
}

expect order([]) == ""
