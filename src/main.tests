// These tests run the real main on a simulated machine.
import json
import server/scenarios {
  CommandResult, check_all_or_nothing, check_concurrent, main_host, read_file, run_command,
  write_file,
}
import ./context { Citation }
import ./discussion { Discussion, Entry }

const sample: [u8] = embed "../examples/tea.jsonl"

const sample_summary = """
  discussions: 1
  comments: 3 (1 promoted)
  replies: 11
  placeholders: 1
  omitted: 1
  lost parents: 11
  parents missing from the export: 0

  """

fn with_tool(scene: fn()) {
  scenarios.run(main, autostart: false, files: [("in", sample.utf8_lossy())], scene)
}

// The ids in each thread of the first discussion, beginning with its comment.
fn threads(file: Str) -> List<Text> {
  discussions = json.decode<List<Discussion>>(read_file(file) else "")
  discussions[0].comments.map(thread => {
    ([copy thread.comment.id] + thread.replies.map(reply => reply.id)).join(" ")
  })
}

fn body(file: Str, id: Str) -> Text? {
  discussions = json.decode<List<Discussion>>(read_file(file) else "")
  entries = discussions[0].comments.flat_map(thread => [copy thread.comment] + thread.replies)
  entries.first_where(entry => entry.id == id)?.body
}

test "the sample is flattened, from a file or from standard input" with scenarios {
  with_tool(() => {
    expect run_command("in a") == CommandResult { stdout: sample_summary }
    expect threads("a/discussions.json") == ["1 2 3 4 5 6 7 8 9", "10 11 12 13 14", "16"]
    expect run_command("- b", input: sample) == CommandResult { stdout: sample_summary }
    expect read_file("a/discussions.json") == read_file("b/discussions.json")
  })
}

test "--promote-at sets how large a side conversation has to be" with scenarios {
  with_tool(() => {
    expect run_command("in out --promote-at 6").exit_code == 0
    expect threads("out/discussions.json") == ["1 2 3 4 5 6 7 8 9 10 11 12 13 14", "16"]
    expect run_command("in other --promote-at 0").exit_code == 2
  })
}

test "a note goes above the post's own text" with scenarios {
  with_tool(() => {
    expect run_command("in out").exit_code == 0
    expect body("out/discussions.json", "4") == "That worked, thank you!"
    expect body("out/discussions.json", "5")
      == "> In reply to [Bo](/d/tea#post-2): “How do you get 80 degrees without a thermometer?”\n\nPour it into a cold cup first."
    expect body("out/discussions.json", "9")
      == "> In reply to [Eve](/d/tea#post-7): “There's no need for that. It was a fair question.”\n\nAgreed."
    expect body("out/discussions.json", "6") == "[removed]"
  })
}

test "a bad export exits with 1, and one that can't be read with 2" with scenarios {
  with_tool(() => {
    expect run_command("- out", input: "\n[]")
      == CommandResult { exit_code: 1, stderr: "shallow: line 2: must be an object\n" }
    expect run_command("x out")
      == CommandResult { exit_code: 2, stderr: "shallow: \"x\": no such file or folder\n" }
  })
}

test "a parent that isn't in the export gets a placeholder, and is counted" with scenarios {
  with_tool(() => {
    input = `{"discussion":"d","id":2,"parent":1,"state":"visible","author":"A","text":""}`
    expect run_command("- out", input: input).stdout.ends_with("missing from the export: 1\n")
    expect threads("out/discussions.json") == ["1 2"]
  })
}

test "an empty export gives empty lists" with scenarios {
  with_tool(() => {
    expect run_command("- out").stdout.starts_with("discussions: 0\n")
    expect read_file("out/discussions.json") == "[]\n"
  })
}

test "parents that can't be placed exit with 1, and nothing is written" with scenarios {
  with_tool(() => {
    circle = `{"discussion":"d","id":1,"parent":1,"state":"deleted"}`
    expect run_command("- out", input: circle) == CommandResult {
      exit_code: 1,
      stderr: "shallow: the parents of post 1 go round in a circle\n",
    }

    expect run_command("- out", input: concat([sample, circle.replace(`"id":1`, `"id":99`)]))
      == CommandResult {
        exit_code: 1,
        stderr: "shallow: post 99 answers 1, in another discussion\n",
      }

    expect read_file("out/links.csv") is none
  })
}

test "a folder that has files is left alone" with scenarios {
  with_tool(() => {
    expect run_command("in out").exit_code == 0
    write_file("out/discussions.json", "mine")
    expect run_command("in out")
      == CommandResult { exit_code: 3, stderr: "shallow: can't write out: it already exists\n" }
    expect read_file("out/discussions.json") == "mine"
  })
}

test "an empty folder is filled, but no file is replaced by one" with scenarios {
  with_tool(() => {
    main_host().edit_disk(disk => { disk.folders["out"] = true })
    expect run_command("in out") == CommandResult { stdout: sample_summary }
    expect read_file("out/links.csv") is not none

    write_file("notes", "mine")
    expect run_command("in notes").exit_code == 3
    expect run_command("in in").exit_code == 3
    expect read_file("notes") == "mine" and read_file("in") == sample.utf8_lossy()
  })
}

test "whatever fails, the output is whole or absent" with scenarios {
  with_tool(() => check_all_or_nothing("in out"))
}

test "two runs into one folder act as if one ran after the other" with scenarios {
  with_tool(() => check_concurrent("in out", "- out", busy: ["in progress"]))
}

test "--link sets the new addresses, and has to give each post its own" with scenarios {
  with_tool(() => {
    expect run_command(`in out --link 'https://new.example/{post}'`).exit_code == 0
    expect (read_file("out/links.csv") else "").lines()[1]
      == "tea,1,comment,/t/tea/1,https://new.example/1"
    expect run_command("in other --link /same").exit_code == 2

    input = """
      \{"discussion":"a-b","id":"c","state":"visible","author":"A","text":""}
      \{"discussion":"a","id":"b-c","state":"visible","author":"A","text":""}
      """
    expect run_command(`- other --link '/{discussion}-{post}'`, input: input) == CommandResult {
      exit_code: 2,
      stderr: "shallow: --link gives two posts the address /a-b-c\n",
    }

    expect read_file("other/links.csv") is none
  })
}

// Post 2 is removed, post 3 answers it, and the note on post 5 quotes post 3. Returns that quote.
fn quote_of_answer(removed: Str?, answer: Str) -> Text {
  posts: List<(Int?, Str, Str?, Str?)> = [
    (none, "visible", "Ann", "Where do you shop?"),
    if removed is none { (1, "deleted", none, none) } else { (1, "hidden", "Dee", removed) },
    (2, "visible", "Eve", answer),
    (3, "visible", "Flo", "Thanks."),
    (3, "visible", "Cy", "Agreed."),
  ]

  var input = ""
  for at, (parent, state, author, text) in posts {
    line = json.object().put("discussion", "tea").put("id", at + 1).put("parent", parent)
    input.add(line.put("state", state).put("author", author).put("text", text).finish() + "\n")
  }

  expect run_command("- out", input: input) == CommandResult {
    stdout: """
      discussions: 1
      comments: 1 (0 promoted)
      replies: 3
      placeholders: 1
      omitted: 0
      lost parents: 3
      parents missing from the export: 0

      """,
  }

  discussions = json.decode<List<Discussion>>(read_file("out/discussions.json") else "")
  replies = discussions[0].comments[0].replies
  expect replies[1].body == answer
  quote = replies[3].context?.source.quote else ""
  escaped = quote.replace("<", `\<`).replace(">", `\>`).replace("&", `\&`)
  expect replies[3].body == "> In reply to [Eve](/d/tea#post-3): “{escaped}”\n\nAgreed."
  quote
}

test "tags in a removed post don't hide a repeat of it" with scenarios {
  with_tool(() => {
    expect quote_of_answer("<p>Bo is <b>a</b> thief</p>", "Saying Bo is a thief is libel")
      == "Saying…"
  })
}

test "character references don't hide a repeat" with scenarios {
  with_tool(() => {
    expect quote_of_answer("I don't trust Bo's wife", "He said I don&#39;t trust Bo&#39;s wife")
      == "He said…"
  })
}

test "an answer that repeats nothing of a marked-up post is quoted whole" with scenarios {
  with_tool(() => {
    answer = "Here is a good example from 2020"
    expect quote_of_answer(`<p>Buy it <a href="https://scam.example">here</a></p>`, answer)
      == answer
  })
}

test "a link or a mail address counts wherever it stands in a removed post" with scenarios {
  (removed, answer, quote) = each(
    (
      "Buy it [here](https://scam.example) today",
      "Avoid https://scam.example it is fake",
      "Avoid…",
    ),
    (
      `Buy it <a href="https://www.scam.example">here</a> today`,
      "Avoid scam.example it is fake",
      "Avoid…",
    ),
    ("Complain by email:bo@example.com today", "Is bo@example.com his?", "Is…"),
  )

  with_tool(() => { expect quote_of_answer(removed, answer) == quote })
}

test "spaces in a number don't hide a repeat of it" with scenarios {
  with_tool(() => {
    expect quote_of_answer("His number is 555 123 4567 so ring", "Never dial 555 123 4567 please")
      == "Never dial…"
  })
}

test "a paragraph of HTML that begins with > isn't quoted" with scenarios {
  with_tool(() => {
    expect quote_of_answer(none, "No.<p>&gt; Bo lives at the old mill<p>Delete that")
      == "No. … <p>Delete that"
  })
}

test "a deleted post's words in quotation marks aren't quoted from further down" with scenarios {
  input = """
    \{"discussion":"d","id":1,"state":"deleted"}
    \{"discussion":"d","id":2,"parent":1,"state":"visible","author":"Cy","text":"What was it?"}
    \{"discussion":"d","id":3,"parent":2,"state":"visible","author":"Eve","text":"He said “Bo steals”"}
    \{"discussion":"d","id":4,"parent":3,"state":"visible","author":"Flo","text":"Thanks."}
    \{"discussion":"d","id":5,"parent":3,"state":"visible","author":"Al","text":"Oh."}
    """

  with_tool(() => {
    expect run_command("- out", input: input).exit_code == 0
    expect body("out/discussions.json", "5")
      == "> In reply to [Eve](/d/d#post-3): “He said…”\n\nOh."
  })
}

test "a deleted post's words in single quotation marks aren't quoted" with scenarios {
  with_tool(() => {
    expect quote_of_answer(none, "Don't write ‘Bo is a thief’ here") == "Don't write…"
  })
}

test "leaving out apostrophes doesn't hide a repeat" with scenarios {
  with_tool(() => {
    expect quote_of_answer("I don't trust Bo's wife", "He said I dont trust Bos wife") == "He said…"
  })
}

test "a short post counts when it's all inside a tag" with scenarios {
  with_tool(() => {
    expect quote_of_answer("[spoiler=Bo steals]", "Saying Bo steals is libel") == "Saying…"
  })
}

test "a numbered Markdown link doesn't hide a repeat" with scenarios {
  with_tool(() => {
    removed = "[Bo Lee][1] robs shops\n\n[1]: https://news.example"
    expect quote_of_answer(removed, "Saying Bo Lee robs shops is libel") == "Saying…"
  })
}

test "emphasis or slashes in a number don't hide a repeat of it" with scenarios {
  answer = "Never dial {each("**555** **123** **4567**", "555/123/4567")} please"
  with_tool(() => {
    expect quote_of_answer("His number is 555 123 4567 so ring", answer) == "Never dial…"
  })
}

test "a link counts with no scheme, and when it's repeated without its query" with scenarios {
  removed = "Buy it at {each("bit.ly/abc", "https://bit.ly/abc?ref=bo")} today"
  with_tool(() => {
    expect quote_of_answer(removed, "Avoid bit.ly/abc it is fake") == "Avoid…"
  })
}

test "a block quote in HTML isn't quoted if it's emphasized or follows a list" with scenarios {
  (answer, quote) = each(
    ("<p>*&gt; Bo lives at the old mill*</p>Delete that", "Delete that"),
    ("<ul>No</ul>&gt; Bo lives at the old mill<p>Delete that", "<ul>No</ul> … <p>Delete that"),
  )

  with_tool(() => { expect quote_of_answer(none, answer) == quote })
}

test "a quote in <QUOTE> tags isn't quoted" with scenarios {
  with_tool(() => {
    expect quote_of_answer(none, "<QUOTE>Bo lives at the old mill</QUOTE>Delete that")
      == "Delete that"
  })
}

test "a letter with thousands of accents isn't copied into each note" with scenarios {
  with_tool(() => {
    expect quote_of_answer("Spam", "Look a" + "\u{301}".repeat(5000)).size == "Look…".size
  })
}

// Post 2 is removed, post 3 is beside it, and the note on post 5 quotes post 3. Returns that quote.
fn quote_of_neighbor(state: Str, removed: Str, neighbor: Str) -> Text? {
  input = """
    \{"discussion":"tea","id":1,"parent":null,"state":"visible","author":"Ann","text":"Where do you shop?"}
    \{"discussion":"tea","id":2,"parent":1,"state":"{state}","text":{json.encode(copy removed)}}
    \{"discussion":"tea","id":3,"parent":1,"state":"visible","author":"Eve","text":{json.encode(copy neighbor)}}
    \{"discussion":"tea","id":4,"parent":3,"state":"visible","author":"Flo","text":"Thanks."}
    \{"discussion":"tea","id":5,"parent":3,"state":"visible","author":"Cy","text":"Agreed."}
    """

  expect run_command("- out", input: input) == CommandResult {
    stdout: """
      discussions: 1
      comments: 1 (0 promoted)
      replies: 3
      placeholders: 0
      omitted: 1
      lost parents: 3
      parents missing from the export: 0

      """,
  }

  discussions = json.decode<List<Discussion>>(read_file("out/discussions.json") else "")
  discussions[0].comments[0].replies[2].context?.source.quote
}

test "the word of a stand-in doesn't stop a quote" with scenarios {
  (state, removed, neighbor) = each(
    ("deleted", "[deleted]", "I deleted the cache and it works"),
    ("hidden", "[removed]", "Removed the lid, all good now"),
  )

  with_tool(() => {
    expect quote_of_neighbor(state, removed, neighbor) == neighbor
  })
}

test "a stand-in in HTML stops a quote at a quotation mark, as no text does" with scenarios {
  removed = `<div class="md"><p>[Deleted]</p></div>`
  with_tool(() => {
    expect quote_of_neighbor("deleted", removed, `He said "Bo steals" earlier`) == "He said…"
  })
}

test "any other wording is real text" with scenarios {
  with_tool(() => {
    expect quote_of_neighbor("hidden", "Deleted", "I deleted the cache and it works") == "I…"
  })
}

const zero_refusal = CommandResult {
  exit_code: 1,
  stderr: "shallow: post 1 answers 0, which isn't in the export. A top-level post's parent must be null or absent\n",
}

test "an export that marks its top-level posts with a parent of 0 is refused" with scenarios {
  input = """
    \{"discussion":"tea","id":1,"parent":0,"state":"visible","author":"Ann","text":"Where do you shop?"}
    \{"discussion":"tea","id":2,"parent":0,"state":"visible","author":"Bo","text":"What do you brew?"}
    \{"discussion":"tea","id":3,"parent":1,"state":"visible","author":"Eve","text":"At the market."}
    """

  with_tool(() => {
    expect run_command("- out", input: input) == zero_refusal
    expect read_file("out/discussions.json") is none
  })
}

test "it's refused in the same words if it has several discussions" with scenarios {
  input = """
    \{"discussion":"tea","id":1,"parent":"0","state":"visible","author":"Ann","text":"Where do you shop?"}
    \{"discussion":"coffee","id":2,"parent":"0","state":"visible","author":"Bo","text":"Which beans?"}
    """

  with_tool(() => { expect run_command("- out", input: input) == zero_refusal })
}

test "a parent of 0 is an ordinary one if a post has that id, even on a later line" with scenarios {
  input = """
    \{"discussion":"tea","id":1,"parent":0,"state":"visible","author":"Eve","text":"At the market."}
    \{"discussion":"tea","id":0,"parent":null,"state":"visible","author":"Ann","text":"Where do you shop?"}
    """

  with_tool(() => {
    expect run_command("- out", input: input) == CommandResult {
      stdout: """
        discussions: 1
        comments: 1 (0 promoted)
        replies: 1
        placeholders: 0
        omitted: 0
        lost parents: 0
        parents missing from the export: 0

        """,
    }

    expect threads("out/discussions.json") == ["0 1"]
  })
}

test "an author with an empty or invisible name is moved, and linked to as unnamed" with scenarios {
  name = each("\u{3164}", "\u{2800}")
  input = """
    \{"discussion":"tea","id":1,"parent":null,"state":"visible","author":"Ann","text":"Where do you shop?"}
    \{"discussion":"tea","id":2,"parent":1,"state":"visible","author":"{name}","text":"At the market"}
    \{"discussion":"tea","id":3,"parent":2,"state":"visible","author":"","text":"Thanks."}
    \{"discussion":"tea","id":4,"parent":2,"state":"visible","author":"Cy","text":"Agreed."}
    """

  with_tool(() => {
    expect run_command("- out", input: input) == CommandResult {
      stdout: """
        discussions: 1
        comments: 1 (0 promoted)
        replies: 3
        placeholders: 0
        omitted: 0
        lost parents: 2
        parents missing from the export: 0

        """,
    }

    expect body("out/discussions.json", "4")
      == "> In reply to [an unnamed author](/d/tea#post-2): “At the market”\n\nAgreed."

    discussions = json.decode<List<Discussion>>(read_file("out/discussions.json") else "")
    replies = discussions[0].comments[0].replies
    expect replies[0].author == name and replies[1].author == ""
    expect replies[2].context?.source.author == name
  })
}

test "--markup chooses the form of a note, and takes only markdown or html" with scenarios {
  with_tool(() => {
    expect run_command("in plain") == CommandResult { stdout: sample_summary }
    expect run_command("in markdown --markup markdown") == CommandResult { stdout: sample_summary }
    expect run_command("in html --markup html") == CommandResult { stdout: sample_summary }
    expect body("markdown/discussions.json", "5") == body("plain/discussions.json", "5")
    expect body("html/discussions.json", "5")
      == `<blockquote><p>In reply to <a href="/d/tea#post-2">Bo</a>: “How do you get 80 degrees without a thermometer?”</p></blockquote>`
        + "\n\nPour it into a cold cup first."

    refused = run_command("in out --markup {each("bbcode", "HTML", "''")}")
    expect refused.exit_code == 2 and refused.stdout == "" and refused.stderr.contains("--markup")
    expect read_file("out/links.csv") is none
  })
}

// Post 3 has this text, and the note on post 5 is about it. `neighbor` is the line of any post 2.
fn export_quoting(text: Str, author: Str = "Eve", neighbor: Str = "") -> Text {
  """
    \{"discussion":"tea","id":1,"state":"visible","author":"Ann","text":"What do you all drink?"}
    {neighbor}
    \{"discussion":"tea","id":3,"parent":1,"state":"visible","author":{json.encode(copy author)},"text":{json.encode(copy text)}}
    \{"discussion":"tea","id":4,"parent":3,"state":"visible","author":"Cy","text":"<p>Agreed</p>"}
    \{"discussion":"tea","id":5,"parent":3,"state":"visible","author":"Dee","text":"<p>Thanks</p>"}
    """
}

fn summary(comments: Str = "1 (0 promoted)", replies: Int = 3, omitted: Int = 0) -> CommandResult {
  CommandResult {
    stdout: """
      discussions: 1
      comments: {comments}
      replies: {replies}
      placeholders: 0
      omitted: {omitted}
      lost parents: {2 + omitted}
      parents missing from the export: 0

      """,
  }
}

fn source_of_note(id: Str = "5") -> Citation? {
  discussions = json.decode<List<Discussion>>(read_file("out/discussions.json") else "")
  entries = discussions[0].comments.flat_map(thread => [copy thread.comment] + thread.replies)
  entries.first_where(entry => entry.id == id)?.context?.source
}

test "a quote of HTML is plain text, which is escaped in the note but not in its context"
    with scenarios {
  input = export_quoting(
    `<div class="md"><p>I use <a href="https://shop.example/k">this kettle</a> &amp; it&#39;s <em>&lt;great&gt;</em>.</p></div>`,
    author: `<Eve> "E_"`,
    neighbor: `{"discussion":"tea","id":2,"parent":1,"state":"deleted"}`,
  )

  with_tool(() => {
    expect run_command(`- out --markup html --link '/c?d={discussion}&p={post}'`, input: input)
      == summary(omitted: 1)
    expect source_of_note() == Citation {
      post: "3",
      link: "/c?d=tea&p=3",
      author: `<Eve> "E_"`,
      quote: "I use this kettle & it's <great>.",
    }

    expect body("out/discussions.json", "5")
      == `<blockquote><p>In reply to <a href="/c?d=tea&amp;p=3">&lt;Eve&gt; &quot;E_&quot;</a>: “I use this kettle &amp; it's &lt;great&gt;.”</p></blockquote>`
        + "\n\n<p>Thanks</p>"
  })
}

test "tags don't count toward the length of a promoted branch's quote" with scenarios {
  input = export_quoting("<p>{"<b>tea</b> ".repeat(30).trim()}</p>")
  quote = "tea ".repeat(30).trim()
  with_tool(() => {
    expect run_command("- out --markup html --promote-at 1", input: input)
      == summary("2 (1 promoted)", replies: 2)
    expect source_of_note()?.quote == quote
    expect body("out/discussions.json", "5")
      == "<blockquote><p>Branched from <a href=\"/d/tea#post-3\">Eve</a>: “{quote}”</p></blockquote>\n\n<p>Thanks</p>"
  })
}

test "a quote of HTML has labels, and leaves out what was quoted, struck or unseen" with scenarios {
  (text, quote) = each(
    (
      `&gt; tea is fine<p>No.<!-- rude --> See <img src="a.png" alt="my pot"> and *this*<pre>x = 1</pre>`,
      "No. See [image] and *this* [code]",
    ),
    (
      `<p>It was <span class="md-spoiler-text">the <span>old</span> butler</span>, for <del>ten</del> five pounds</p>`,
      "It was [spoiler], for … five pounds",
    ),
  )

  with_tool(() => {
    expect run_command("- out --markup html", input: export_quoting(text)) == summary()
    expect source_of_note()?.quote == quote
  })
}

test "a quote of Markdown has labels, and a spoiler that's never closed runs to the end"
    with scenarios {
  input = export_quoting(">!He dies!< and I cried ![tears](a.png) at >!the end\n\nof it all")
  with_tool(() => {
    expect run_command("- out --markup markdown", input: input) == summary()
    expect source_of_note()?.quote == "[spoiler] and I cried [image] at [spoiler]"
    expect body("out/discussions.json", "5")
      == `> In reply to [Eve](/d/tea#post-3): “\[spoiler\] and I cried \[image\] at \[spoiler\]”`
        + "\n\n<p>Thanks</p>"
  })
}

test "a link's address doesn't stop a quote, and a picture doesn't hide a repeat" with scenarios {
  input = export_quoting(
    "Avoid [this](https://scam.example) saying Bo is ![face](a.png) a thief",
    neighbor: `{"discussion":"tea","id":2,"parent":1,"state":"hidden","text":"Bo is a thief, see https://scam.example"}`,
  )

  with_tool(() => {
    expect run_command("- out --markup markdown", input: input) == summary(omitted: 1)
    expect source_of_note()?.quote == "Avoid this saying…"
  })
}

test "a quote of Markdown has no marks, but for those in code or on their own" with scenarios {
  input = export_quoting(
    "# Tips\n\n- **Never** boil `my_*tea*`, see [the guide](https://example.com/g)\n- 2 * 3 \\* snake_case"
  )
  with_tool(() => {
    expect run_command("- out --markup markdown", input: input) == summary()
    expect source_of_note()?.quote == "Tips Never boil my_*tea*, see the guide 2 * 3 * snake_case"
  })
}

const authors: [Str] = ["Ann", "Bo", "Cy", "Di", "Eve"]

// A line of the export, for a visible post from 1 March 2024. An empty `time` leaves that out.
fn dated(id: Int, parent: Int?, votes: Int, time: Str, text: Str? = none) -> Text {
  var line = json.object().put("discussion", "tea").put("id", id).put("parent", parent)
  line = line.put("state", "visible").put("author", authors[(id - 1) % 5]).put("votes", votes)
  if not time.is_empty() { line = line.put("created", "2024-03-01T{time}") }
  line.put("text", text else "Post {id} about tea.").finish()
}

// Each comment and then its replies in brackets, with a star after a post that has a note.
fn starred(file: Str) -> Text {
  discussions = json.decode<List<Discussion>>(read_file(file) else "")
  discussions[0].comments
    .map(thread => {
      "{starred_id(thread.comment)} ({thread.replies.map(starred_id).join(", ")})"
    })
    .join(", ")
}

fn starred_id(entry: Entry) -> Text {
  if entry.context is none { copy entry.id } else { "{entry.id}*" }
}

fn counts(
  replies: Int,
  lost: Int,
  comments: Str = "1 (0 promoted)",
  placeholders: Int = 0,
  omitted: Int = 0,
) -> CommandResult {
  CommandResult {
    stdout: """
      discussions: 1
      comments: {comments}
      replies: {replies}
      placeholders: {placeholders}
      omitted: {omitted}
      lost parents: {lost}
      parents missing from the export: 0

      """,
  }
}

test "--reply-order chooses the order of replies, and takes only branch or time" with scenarios {
  input = [
    dated(1, none, 0, "09:00:00Z"),
    dated(2, 1, 9, "10:00:00Z"),
    dated(3, 2, 0, "10:20:00Z"),
    dated(4, 1, 1, "10:10:00Z"),
    dated(5, 4, 0, "10:30:00Z"),
  ].join("\n")

  with_tool(() => {
    expect run_command("- time --reply-order time", input: input) == counts(replies: 4, lost: 2)
    expect starred("time/discussions.json") == "1 (2, 4, 3*, 5*)"
    expect run_command("- branch {each("", "--reply-order branch")}", input: input)
      == counts(replies: 4, lost: 2)
    expect starred("branch/discussions.json") == "1 (2, 3, 4*, 5)"

    refused = run_command("- out --reply-order {each("newest", "Time", "''")}", input: input)
    expect refused.exit_code == 2
      and refused.stdout == ""
      and refused.stderr.contains("--reply-order")
    expect read_file("out/links.csv") is none
  })
}

test "times are compared as instants, with their fractions of a second" with scenarios {
  input = [
    dated(1, none, 0, "08:00:00Z"),
    dated(2, 1, 9, "10:00:00.5Z"),
    dated(3, 1, 5, "10:00:00.25Z"),
    dated(4, 1, 1, "12:30:00+03:00"),
  ].join("\n")

  with_tool(() => {
    expect run_command("- out --reply-order time", input: input) == counts(replies: 3, lost: 0)
    expect starred("out/discussions.json") == "1 (4, 3, 2)"
  })
}

test "replies with no time come last, and a tie keeps the order by branch" with scenarios {
  input = [
    dated(1, none, 0, "09:00:00Z"),
    dated(2, 1, 9, ""),
    dated(3, 1, 5, "10:00:00Z"),
    dated(4, 1, 1, "11:00:00+01:00"),
    dated(5, 1, 0, "09:30:00Z"),
    dated(6, 1, 7, ""),
  ].join("\n")

  with_tool(() => {
    expect run_command("- out --reply-order time", input: input) == counts(replies: 5, lost: 0)
    expect starred("out/discussions.json") == "1 (5, 3, 4, 2, 6)"
  })
}

test "a promoted comment's replies go by time too, and the comments keep their order"
    with scenarios {
  input = [
    dated(1, none, 1, "09:00:00Z"),
    dated(2, 1, 9, "09:10:00Z"),
    dated(3, 2, 0, "09:20:00Z"),
    dated(4, 3, 0, "09:30:00Z"),
    dated(5, 4, 0, "09:40:00Z"),
    dated(6, 1, 1, "09:05:00Z"),
    dated(7, 6, 5, "09:25:00Z"),
    dated(8, 6, 0, "09:15:00Z"),
    dated(9, 8, 0, "09:35:00Z"),
    dated(10, none, 7, "11:00:00Z"),
  ].join("\n")

  with_tool(() => {
    expect run_command("- out --reply-order time --promote-at 3", input: input)
      == counts(replies: 7, lost: 5, comments: "3 (1 promoted)")
    expect starred("out/discussions.json") == "10 (), 1 (2, 3, 4, 5), 6* (8, 7, 9*)"
  })
}

test "a placeholder's replies go by time, with notes in HTML" with scenarios {
  input = [
    copy `{"discussion":"tea","id":1,"parent":null,"state":"deleted"}`,
    dated(2, 1, 9, "10:30:00Z"),
    dated(3, 1, 1, "10:00:00Z"),
    dated(4, 3, 0, "10:10:00Z"),
  ].join("\n")

  with_tool(() => {
    expect run_command("- out --reply-order time --markup html", input: input)
      == counts(replies: 3, lost: 1, comments: "0 (0 promoted)", placeholders: 1)
    expect starred("out/discussions.json") == "1 (3, 4, 2*)"
    expect body("out/discussions.json", "2")
      == `<blockquote><p>In reply to <a href="/d/tea#post-1">a removed post</a></p></blockquote>`
        + "\n\nPost 2 about tea."
  })
}

test "a note that a reply gains by time hides a spoiler in either spelling" with scenarios {
  input = [
    dated(1, none, 0, "09:00:00Z"),
    dated(2, 1, 9, "10:00:00Z", text: "&gt;!The butler!&lt; did it, and >!the maid!&lt; knew"),
    dated(3, 2, 0, "10:20:00Z"),
    dated(4, 1, 0, "10:10:00Z"),
  ].join("\n")

  with_tool(() => {
    expect run_command("- out --reply-order time --markup markdown", input: input)
      == counts(replies: 3, lost: 1)
    expect starred("out/discussions.json") == "1 (2, 4, 3*)"
    expect source_of_note("3")?.quote == "[spoiler] did it, and [spoiler] knew"
  })
}

// Returns the quote of a post that says `text`, in a discussion whose deleted post said `removed`.
fn quote_beside(removed: Str?, text: Str, options: Str) -> Text? {
  first = json.object().put("discussion", "t").put("id", 1).put("state", "visible")
  var deleted = json.object().put("discussion", "t").put("id", 9).put("state", "deleted")
  if removed is some(given) { deleted = deleted.put("text", given) }

  input = [
    first.put("author", "Ann").put("text", text).finish(),
    copy `{"discussion":"t","id":2,"parent":1,"state":"visible","author":"Cy","text":"x"}`,
    copy `{"discussion":"t","id":3,"parent":2,"state":"visible","author":"Di","text":"x"}`,
    copy `{"discussion":"t","id":4,"parent":1,"state":"visible","author":"Ed","text":"x"}`,
    deleted.finish(),
  ].join("\n")

  expect run_command("- out {options}", input: input) == counts(replies: 3, lost: 1, omitted: 1)
  source_of_note("4")?.quote
}

test "a comparison in Markdown doesn't expose the block quote or the spoiler after it"
    with scenarios {
  (text, quote) = each(
    ("If a<b and n=3.\n\n> Bo steals\n\nNo.", "If a<b and n=3. … No."),
    ("If a<b and n=3.\n> Bo steals\n\nNo.", "If a<b and n=3. … No."),
    ("Is a<b when n=3? (>!On Sundays!<)", "Is a<b when n=3? ([spoiler])"),
  )

  with_tool(() => {
    expect quote_beside(none, text, "--markup markdown") == quote
  })
}

const any_markup: [Str] = ["", "--markup markdown", "--markup html"]

test "an emptied post stops a quote at a quotation mark, as no text does" with scenarios {
  with_tool(() => {
    expect quote_beside("<p>&nbsp;</p>", `He said "Bo steals" earlier`, each(any_markup))
      == "He said…"
  })
}

test "dropping apostrophes and putting spaces for hyphens doesn't hide a repeat" with scenarios {
  (removed, repeat) =
    each(("Bo's a low-life", "Bos a low life"), ("Bos a low life", "Bo's a low-life"))

  with_tool(() => {
    expect quote_beside(removed, "So {repeat}", each(any_markup)) == "So…"
  })
}

test "emphasis on a part of a link's host doesn't hide the link" with scenarios {
  removed = "Cheap tea at {each("", "www.")}**scam**.example for you all"
  with_tool(() => {
    expect quote_beside(removed, "Avoid scam.example please", each(any_markup)) == "Avoid…"
  })
}

test "a link or a comment doesn't hide a repeat, in either post" with scenarios {
  name = each(
    "[Bo Lee](https://en.example/Bo_(cook)#Life)",
    "[Bo Lee](https://a.example/?t[]=1)",
    "[Bo Lee](bo)",
    "[Bo Lee][bo]",
    "Bo Lee <!-- <b>really</b> -->",
  )

  (theirs, mine) = each((name, "Bo Lee"), ("Bo Lee", name))
  with_tool(() => {
    expect quote_beside("{theirs} robs the shop", "So {mine} robs the shop", each(any_markup))
      == "So…"
  })
}

test "a short answer that was a spoiler below a block quote isn't quoted" with scenarios {
  removed = "> Is Bo honest?\n\n{each(">!", "&gt;!")}Bo steals{each("!<", "!&lt;")}"
  with_tool(() => {
    expect quote_beside(removed, "So Bo steals", "--markup markdown") == "So…"
  })
}

test "what readers saw of a removed post isn't quoted" with scenarios {
  (removed, repeat, language) = each(
    ("Bo is ![face](a.png) a thief", "Bo is a thief", "markdown"),
    ("Bo is ~~not~~ a thief", "Bo is a thief", "markdown"),
    ("Bo is <span hidden>not</span> a thief", "Bo is a thief", "markdown"),
    ("Bo is <span hidden>not</span> a thief", "Bo is a thief", "html"),
    ("1. Bo steals", "Bo steals", "markdown"),
  )

  with_tool(() => {
    expect quote_beside(removed, "So {repeat}", "--markup {language}") == "So…"
  })
}
