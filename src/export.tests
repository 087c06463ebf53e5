import ./typed/readings { Marked }

fn read_lines(lines: [Str]) -> Export {
  var export = Export.new()
  for line in lines { export.add_line(line) }
  export.add_missing_parents()
  export
}

fn refusal(line: Str) -> Text {
  _ = read_lines([line]) catch InvalidLine(e) { return e.reason }
  "accepted"
}

test "a post is read with all of its fields" {
  export = read_lines([
    `{"discussion":"tea","id":"b","parent":"a","state":"visible","author":"Bo","text":"Hi",`
      + `"votes":-2,"created":"2020-01-31T10:30:00+01:00","link":"/old/b"}`,
  ])

  created = time.Timestamp.parse("2020-01-31T09:30:00Z")
  content = Content.visible(Message { author: "Bo", text: "Hi", votes: -2, created })
  expect export.discussions["tea"][0] == Post { id: "b", parent: "a", old_link: "/old/b", content }
}

test "a post may leave out its parent, votes, time and link" {
  export = read_lines([`{"discussion":"tea","id":"b","state":"visible","author":"Bo","text":"Hi"}`])
  content = Content.visible(Message { author: "Bo", text: "Hi", votes: 0, created: none })
  expect export.discussions["tea"] == [Post { id: "b", parent: none, old_link: none, content }]
}

test "posts are grouped by discussion, and an id may be a number" {
  export = read_lines([
    `{"discussion":7,"id":1,"parent":null,"state":"deleted"}`,
    `{"discussion":"tea","id":2,"state":"deleted"}`,
    "",
    `{"discussion":"7","id":3,"parent":1,"state":"hidden","author":"Cy","text":"Spam"}`,
  ])

  expect export.discussions.keys() == ["7", "tea"]
  expect export.discussions["7"] == [
    Post { id: "1", parent: none, content: :removed(:deleted) },
    Post { id: "3", parent: "1", content: :removed(:hidden) },
  ]
}

test "an id may be a whole number of any size, but no other number" {
  line = `{"discussion":"d","id":ID,"state":"deleted"}`
  id = each("9223372036854775808", "-9223372036854775809", "9".repeat(40))
  expect read_lines([line.replace("ID", id)]).discussions["d"][0].id == id
  expect refusal(line.replace("ID", each("1.5", "1e30", "{id}.0"))) == "id: must be a string"
}

test "an id can't be used twice, even in another discussion" {
  expect read_lines([
    `{"discussion":"tea","id":1,"state":"deleted"}`,
    "",
    `{"discussion":"jam","id":"1","state":"deleted"}`,
  ]) fails InvalidLine { line_number: 3, .. }
}

test "a refusal says which field is wrong" {
  expect refusal(`{"discussion":"d","id":"a"}`) == "state: is needed"
  expect refusal(`{"discussion":"d","id":"a","state":"spam"}`)
    == "state: must be visible, deleted or hidden"
  expect refusal(`{"discussion":"d","id":"a","state":"visible","text":""}`) == "author: is needed"
  expect refusal(`{"discussion":"d","id":"a","state":"hidden","parent_id":"b"}`)
    == "parent_id: isn't allowed here. Did you mean parent?"
  expect refusal(`{"discussion":"d","id":"","state":"hidden"}`)
    == "id: must be 1 or more characters"
  expect refusal(`{"discussion":"..","id":"a","state":"hidden"}`) == "discussion: can't be . or .."
  expect refusal(`{"discussion":1,"id":1,"state":"visible","author":"A","text":"","created":"May"}`)
    == "created: must be a time such as 2020-01-31T09:30:00Z"
  expect refusal(`{"discussion":1,"id":1,"state":"visible","author":null,"text":""}`)
    == "author: is needed"
  expect refusal(`{"discussion":`) == "must be JSON, but ends too soon"
}

test "no id can be a step in a link's path, even a parent's that has no line" {
  line = `{"discussion":"discussion!","id":"id!","parent":"parent!","state":"hidden"}`
  field = each("discussion", "id", "parent")
  expect refusal(line.replace("{field}!", each(".", ".."))) == "{field}: can't be . or .."
  expect refusal(line.replace("{field}!", "...")) == "accepted"
}

test "a name that shows nothing is accepted" {
  line = `{"discussion":1,"id":1,"state":"visible","author":"NAME","text":""}`
  name = each("\u{200b}", " \u{3164}\u{a0}\u{2060}", `\u0001`)
  expect refusal(line.replace("NAME", name)) == "accepted"
  expect refusal(line.replace("NAME", name + "?")) == "accepted"
}

test "any string is a name, and is kept as it is" (author: Text) {
  line = json.object().put("discussion", "d").put("id", 1).put("state", "visible").put("text", "")
  expect read_lines([line.put("author", author).finish()]).discussions["d"][0].content
    == :visible(Message { author, text: "" })
}

test "a parent that has no line is added once" {
  export = read_lines([
    `{"discussion":"tea","id":2,"parent":1,"state":"deleted"}`,
    `{"discussion":"tea","id":3,"parent":1,"state":"deleted"}`,
  ])

  expect export.discussions["tea"][2..]
    == [Post { id: "1", parent: none, content: :removed(:missing) }]
}

test "a parent in another discussion is refused" {
  expect read_lines([
    `{"discussion":"tea","id":2,"parent":1,"state":"deleted"}`,
    `{"discussion":"jam","id":1,"state":"deleted"}`,
  ]) fails ParentElsewhere { post: "2", parent: "1" }
}

table Id | written: Str | is_zero: Bool {
  number | "0"          | true
  text   | `"0"`        | true
  padded | `"00"`       | false
  one    | "1"          | false
  two    | "2"          | false
  three  | "3"          | false
}

data Line { id: Id, parent: Id?, is_in_tea: Bool, is_visible: Bool }

fn Line.name(self) -> Text { @id.written.trim_chars("\"") }

fn Line.written(self) -> Text {
  discussion = if @is_in_tea { "tea" } else { "jam" }
  state = if @is_visible { "visible" } else { "deleted" }
  """
    \{"discussion":"{discussion}","id":{@id.written},"parent":{@parent?.written else "null"},
    "state":"{state}","author":"A","text":""}
    """
}

// The parents may also be missing, in other discussions or in a circle.
test "a parent of 0 is refused just if no post has that id, and one such post is named" (
  drawn: [Line; 4],
) {
  var lines = List<Line>()
  for line in drawn {
    if not lines.any(earlier => earlier.name() == line.name()) { lines.push(line) }
  }

  answers = lines.filter(line => line.parent?.is_zero else false).map(line => line.name())
  is_unclear = not answers.is_empty() and not lines.any(line => line.id.is_zero)
  written = lines.map(line => line.written())
  _ = read_lines(written.map(line => line[..])) catch e {
    match e {
      ZeroParent(zero) => expect is_unclear and answers.has(zero.post)
      ParentElsewhere(_) => expect not is_unclear
      InvalidLine(invalid) => panic("every line is valid: {invalid.reason}")
    }

    return
  }

  expect not is_unclear
}

test "the text of a deleted or hidden post is remembered, and no other" {
  state = each("visible", "deleted", "hidden")
  export =
    read_lines([`{"discussion":"d","id":1,"author":"A","text":"Spam","state":"` + state + `"}`])
  expect (export.removed_text.first_repeat("d", Marked.of("spam"), 4) == 0) == (state != "visible")
}
