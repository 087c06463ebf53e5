// These tests run the real main on a simulated machine.
import json
import server/scenarios {
  CommandResult, check_all_or_nothing, check_concurrent, main_host, read_file, run_command,
  write_file,
}
import ./context { Citation }
import ./discussion { Discussion, Entry }

const sample: [u8] = embed "../examples/tea.jsonl"

fn with_tool(scene: fn()) {
  scenarios.run(main, autostart: false, files: [("in", sample.utf8_lossy())], scene)
}

// Helpers that write an export

const authors: [Str] = ["Ann", "Bo", "Cy", "Di", "Eve"]

// The line of a visible post. Its time, if it has one, is on 1 March 2024.
fn visible(
  id: Int,
  parent: Int?,
  text: Str? = none,
  author: Str? = none,
  votes: Int = 0,
  time: Str? = none,
  discussion: Str = "tea",
) -> Text {
  var line = json.object().put("discussion", discussion).put("id", id).put("parent", parent)
  line = line.put("state", "visible").put("author", author else authors[(id - 1) % 5])
  if votes != 0 { line = line.put("votes", votes) }
  if time is some(given) { line = line.put("created", "2024-03-01T{given}") }
  line.put("text", text else "Post {id} about {discussion}.").finish()
}

// The line of a removed post. If it has no text, it has no author either.
fn removed_line(id: Int, parent: Int?, text: Str? = none, state: Str = "deleted") -> Text {
  line = json.object().put("discussion", "tea").put("id", id).put("parent", parent)
  line.put("state", state).put("author", text.map(_ => "Dee")).put("text", text).finish()
}

// A removed post, which the quoted post either answers or stands beside.
data Removed { text: Str?, state: Str, is_answered: Bool }

fn answering(text: Str?) -> Removed {
  Removed { text, state: if text is none { "deleted" } else { "hidden" }, is_answered: true }
}

fn beside(text: Str?, state: Str = "deleted") -> Removed {
  Removed { text, state, is_answered: false }
}

// Post 3 has this text, and the note on post 5 is about it. Post 2 is the removed one, if any.
fn export_quoting(text: Str, removed: Removed? = none, author: Str = "Eve") -> Text {
  [
    visible(1, none),
    removed.map(post => removed_line(2, 1, post.text, post.state)) else "",
    visible(3, if removed?.is_answered == true { 2 } else { 1 }, text, author),
    visible(4, 3, "<p>Agreed</p>"),
    visible(5, 3, "<p>Thanks</p>"),
  ].join("\n")
}

// Helpers that read what a run printed and wrote

// The result of a run that succeeds.
fn summary(
  replies: Int,
  lost: Int,
  comments: Int = 1,
  promoted: Int = 0,
  placeholders: Int = 0,
  omitted: Int = 0,
  discussions: Int = 1,
  missing: Int = 0,
) -> CommandResult {
  CommandResult {
    stdout: """
      discussions: {discussions}
      comments: {comments} ({promoted} promoted)
      replies: {replies}
      placeholders: {placeholders}
      omitted: {omitted}
      lost parents: {lost}
      parents missing from the export: {missing}

      """,
  }
}

fn sample_summary() -> CommandResult {
  summary(replies: 11, lost: 11, comments: 3, promoted: 1, placeholders: 1, omitted: 1)
}

// The threads of all the discussions. Each is its comment and then its replies.
fn read_threads(folder: Str) -> List<List<Entry>> {
  discussions = json.decode<List<Discussion>>(read_file("{folder}/discussions.json") else "")
  discussions.flat_map(each => each.comments.map(thread => [copy thread.comment] + thread.replies))
}

// The ids in each thread.
fn threads(folder: Str = "out") -> List<Text> {
  read_threads(folder).map(thread => thread.map(post => copy post.id).join(" "))
}

// Each comment and then its replies in brackets, with a star after a post that has a note.
fn starred(folder: Str = "out") -> Text {
  read_threads(folder)
    .map(thread => {
      ids = thread.map(post => if post.context is none { copy post.id } else { "{post.id}*" })
      "{ids[0]} ({ids[1..].join(", ")})"
    })
    .join(", ")
}

fn entry(id: Str, folder: Str = "out") -> Entry {
  entries = read_threads(folder).flat_map(thread => thread)
  entries.first_where(post => post.id == id) else panic("there's no post {id}")
}

fn quote_on(id: Str) -> Text? { entry(id).context?.source.quote }

const markups: [Str] = ["", "markdown", "html"]

// Runs the command on `export_quoting`, and returns the quote of `text`. An empty `markup` leaves
// that option out.
fn quote_of(text: Str, removed: Removed? = none, markup: Str = "") -> Text? {
  option = if markup.is_empty() { "" } else { "--markup {markup}" }
  expect run_command("- out {option}", input: export_quoting(text, removed)) == match removed {
    none => summary(replies: 3, lost: 2)
    some(post) if post.is_answered => summary(replies: 3, lost: 3, placeholders: 1)
    some(_) => summary(replies: 3, lost: 3, omitted: 1)
  }

  expect threads() == [if removed?.is_answered == true { "1 2 3 4 5" } else { "1 3 4 5" }]
  expect entry("3").body == text
  quote = try quote_on("5")
  if markup.is_empty() {
    escaped = quote.replace("<", `\<`).replace(">", `\>`).replace("&", `\&`)
    expect entry("5").body == "> In reply to [Eve](/d/tea#post-3): “{escaped}”\n\n<p>Thanks</p>"
  }

  quote
}

// The export

test "the sample is flattened, from a file or from standard input" with scenarios {
  with_tool(() => {
    expect run_command("in a") == sample_summary()
    expect threads("a") == ["1 2 3 4 5 6 7 8 9", "10 11 12 13 14", "16"]
    expect run_command("- b", input: sample) == sample_summary()
    expect read_file("a/discussions.json") == read_file("b/discussions.json")
  })
}

test "posts may come in any order, with their discussions mixed" with scenarios {
  input = [
    visible(3, 2),
    visible(6, 5, discussion: "jam"),
    visible(2, 1),
    visible(5, 4, discussion: "jam"),
    visible(1, none),
  ].join("\n")

  with_tool(() => {
    expect run_command("- out", input: input)
      == summary(replies: 4, lost: 2, placeholders: 1, discussions: 2, missing: 1)
    expect threads() == ["1 2 3", "4 5 6"]

    again = run_command("- out", input: visible(1, none))
    expect again.exit_code == 3 and again.stdout == "" and again.stderr.contains("exists")
    expect threads() == ["1 2 3", "4 5 6"]
  })
}

test "an empty export gives empty lists" with scenarios {
  with_tool(() => {
    expect run_command("- out").stdout.starts_with("discussions: 0\n")
    expect read_file("out/discussions.json") == "[]\n"
  })
}

test "a parent that isn't in the export gets a placeholder, and is counted" with scenarios {
  with_tool(() => {
    input = `{"discussion":"d","id":2,"parent":1,"state":"visible","author":"A","text":""}`
    expect run_command("- out", input: input).stdout.ends_with("missing from the export: 1\n")
    expect threads() == ["1 2"]
  })
}

test "a bad export exits with 1, and one that can't be read with 2" with scenarios {
  with_tool(() => {
    expect run_command("- out", input: "\n[]")
      == CommandResult { exit_code: 1, stderr: "shallow: line 2: must be an object\n" }
    expect run_command("x out")
      == CommandResult { exit_code: 2, stderr: "shallow: \"x\": no such file or folder\n" }
  })
}

test "parents that can't be placed exit with 1, and nothing is written" with scenarios {
  with_tool(() => {
    circle = `{"discussion":"d","id":1,"parent":1,"state":"deleted"}`
    expect run_command("- out", input: circle) == CommandResult {
      exit_code: 1,
      stderr: "shallow: the parents of post 1 go round in a circle\n",
    }

    expect run_command("- out", input: concat([sample, circle.replace(`"id":1`, `"id":99`)]))
      == CommandResult {
        exit_code: 1,
        stderr: "shallow: post 99 answers 1, in another discussion\n",
      }

    expect read_file("out/links.csv") is none
  })
}

test "so do a longer circle, an unknown field and an id that's used twice" with scenarios {
  (lines, reason) = each(
    ("{visible(2, 3)}\n{visible(3, 2)}", "circle"),
    (visible(2, 1).replace(`"parent"`, `"parent_id"`), "parent_id"),
    (visible(1, none, discussion: "jam").replace(`"id":1`, `"id":"1"`), "earlier"),
  )

  with_tool(() => {
    refused = run_command("- out", input: "{visible(1, none)}\n{lines}")
    expect refused.exit_code == 1 and refused.stdout == "" and refused.stderr.contains(reason)
    expect read_file("out/links.csv") is none
  })
}

const zero_refusal = CommandResult {
  exit_code: 1,
  stderr: "shallow: post 1 answers 0, which isn't in the export. A top-level post's parent must be null or absent\n",
}

test "an export that marks its top-level posts with a parent of 0 is refused" with scenarios {
  input = """
    \{"discussion":"tea","id":1,"parent":0,"state":"visible","author":"Ann","text":"Where do you shop?"}
    \{"discussion":"tea","id":2,"parent":0,"state":"visible","author":"Bo","text":"What do you brew?"}
    \{"discussion":"tea","id":3,"parent":1,"state":"visible","author":"Eve","text":"At the market."}
    """

  with_tool(() => {
    expect run_command("- out", input: input) == zero_refusal
    expect read_file("out/discussions.json") is none
  })
}

test "it's refused in the same words if it has several discussions" with scenarios {
  input = """
    \{"discussion":"tea","id":1,"parent":"0","state":"visible","author":"Ann","text":"Where do you shop?"}
    \{"discussion":"coffee","id":2,"parent":"0","state":"visible","author":"Bo","text":"Which beans?"}
    """

  with_tool(() => { expect run_command("- out", input: input) == zero_refusal })
}

test "a parent of 0 is an ordinary one if a post has that id, even on a later line" with scenarios {
  input = """
    \{"discussion":"tea","id":1,"parent":0,"state":"visible","author":"Eve","text":"At the market."}
    \{"discussion":"tea","id":0,"parent":null,"state":"visible","author":"Ann","text":"Where do you shop?"}
    """

  with_tool(() => {
    expect run_command("- out", input: input) == summary(replies: 1, lost: 0)
    expect threads() == ["0 1"]
  })
}

// The output folder and its links

test "a folder that has files is left alone" with scenarios {
  with_tool(() => {
    expect run_command("in out").exit_code == 0
    write_file("out/discussions.json", "mine")
    expect run_command("in out")
      == CommandResult { exit_code: 3, stderr: "shallow: can't write out: it already exists\n" }
    expect read_file("out/discussions.json") == "mine"
  })
}

test "an empty folder is filled, but no file is replaced by one" with scenarios {
  with_tool(() => {
    main_host().edit_disk(disk => { disk.folders["out"] = true })
    expect run_command("in out") == sample_summary()
    expect read_file("out/links.csv") is not none

    write_file("notes", "mine")
    expect run_command("in notes").exit_code == 3
    expect run_command("in in").exit_code == 3
    expect read_file("notes") == "mine" and read_file("in") == sample.utf8_lossy()
  })
}

test "whatever fails, the output is whole or absent" with scenarios {
  with_tool(() => check_all_or_nothing("in out"))
}

test "two runs into one folder act as if one ran after the other" with scenarios {
  with_tool(() => check_concurrent("in out", "- out", busy: ["in progress"]))
}

test "--link sets the new addresses, and has to give each post its own" with scenarios {
  with_tool(() => {
    expect run_command(`in out --link 'https://new.example/{post}'`).exit_code == 0
    expect (read_file("out/links.csv") else "").lines()[1]
      == "tea,1,comment,/t/tea/1,https://new.example/1"
    expect run_command("in other --link /same").exit_code == 2

    input = """
      \{"discussion":"a-b","id":"c","state":"visible","author":"A","text":""}
      \{"discussion":"a","id":"b-c","state":"visible","author":"A","text":""}
      """
    expect run_command(`- other --link '/{discussion}-{post}'`, input: input) == CommandResult {
      exit_code: 2,
      stderr: "shallow: --link gives two posts the address /a-b-c\n",
    }

    expect read_file("other/links.csv") is none
  })
}

// Promotion

test "--promote-at sets how large a side conversation has to be" with scenarios {
  with_tool(() => {
    expect run_command("in out --promote-at 6").exit_code == 0
    expect threads() == ["1 2 3 4 5 6 7 8 9 10 11 12 13 14", "16"]
    expect run_command("in other --promote-at 0").exit_code == 2
  })
}

test "by default, a side conversation of five is promoted, and one of four isn't" with scenarios {
  // Posts 2, 8 and 13 each begin a chain of answers.
  var input = visible(1, none)
  for id in 2..=16 {
    input.add("\n" + visible(id, if id is 8 | 13 { 1 } else { id - 1 }))
  }

  with_tool(() => {
    expect run_command("- out", input: input)
      == summary(replies: 14, lost: 12, comments: 2, promoted: 1)
    expect threads() == ["1 2 3 4 5 6 7 13 14 15 16", "8 9 10 11 12"]
  })
}

test "the answer to a hidden post is promoted in its place" with scenarios {
  input = [
    visible(1, none),
    visible(2, 1),
    visible(3, 2),
    visible(4, 3),
    removed_line(5, 1, "Only fools drink that", "hidden"),
    visible(6, 5),
    visible(7, 6),
    removed_line(8, 7),
  ].join("\n")

  with_tool(() => {
    expect run_command("- out --promote-at 2", input: input)
      == summary(replies: 4, lost: 4, comments: 2, promoted: 1, placeholders: 1, omitted: 1)
    expect threads() == ["1 2 3 4 5", "6 7"]
    expect entry("6").body == "> Branched from [a removed post](/d/tea#post-5)\n\nPost 6 about tea."
  })
}

// The order of replies

test "--reply-order chooses the order of replies, and takes only branch or time" with scenarios {
  input = [
    visible(1, none, time: "09:00:00Z"),
    visible(2, 1, votes: 9, time: "10:00:00Z"),
    visible(3, 2, time: "10:20:00Z"),
    visible(4, 1, votes: 1, time: "10:10:00Z"),
    visible(5, 4, time: "10:30:00Z"),
  ].join("\n")

  with_tool(() => {
    expect run_command("- time --reply-order time", input: input) == summary(replies: 4, lost: 2)
    expect starred("time") == "1 (2, 4, 3*, 5*)"
    expect run_command("- branch {each("", "--reply-order branch")}", input: input)
      == summary(replies: 4, lost: 2)
    expect starred("branch") == "1 (2, 3, 4*, 5)"

    refused = run_command("- out --reply-order {each("newest", "Time", "''")}", input: input)
    expect refused.exit_code == 2
      and refused.stdout == ""
      and refused.stderr.contains("--reply-order")
    expect read_file("out/links.csv") is none
  })
}

test "times are compared as instants, with their fractions of a second" with scenarios {
  input = [
    visible(1, none, time: "08:00:00Z"),
    visible(2, 1, votes: 9, time: "10:00:00.5Z"),
    visible(3, 1, votes: 5, time: "10:00:00.25Z"),
    visible(4, 1, votes: 1, time: "12:30:00+03:00"),
  ].join("\n")

  with_tool(() => {
    expect run_command("- out --reply-order time", input: input) == summary(replies: 3, lost: 0)
    expect starred() == "1 (4, 3, 2)"
  })
}

test "replies with no time come last, and a tie keeps the order by branch" with scenarios {
  input = [
    visible(1, none, time: "09:00:00Z"),
    visible(2, 1, votes: 9),
    visible(3, 1, votes: 5, time: "10:00:00Z"),
    visible(4, 1, votes: 1, time: "11:00:00+01:00"),
    visible(5, 1, time: "09:30:00Z"),
    visible(6, 1, votes: 7),
  ].join("\n")

  with_tool(() => {
    expect run_command("- out --reply-order time", input: input) == summary(replies: 5, lost: 0)
    expect starred() == "1 (5, 3, 4, 2, 6)"
  })
}

test "a promoted comment's replies go by time too, and the comments keep their order"
    with scenarios {
  input = [
    visible(1, none, votes: 1, time: "09:00:00Z"),
    visible(2, 1, votes: 9, time: "09:10:00Z"),
    visible(3, 2, time: "09:20:00Z"),
    visible(4, 3, time: "09:30:00Z"),
    visible(5, 4, time: "09:40:00Z"),
    visible(6, 1, votes: 1, time: "09:05:00Z"),
    visible(7, 6, votes: 5, time: "09:25:00Z"),
    visible(8, 6, time: "09:15:00Z"),
    visible(9, 8, time: "09:35:00Z"),
    visible(10, none, votes: 7, time: "11:00:00Z"),
  ].join("\n")

  with_tool(() => {
    expect run_command("- out --reply-order time --promote-at 3", input: input)
      == summary(replies: 7, lost: 5, comments: 3, promoted: 1)
    expect starred() == "10 (), 1 (2, 3, 4, 5), 6* (8, 7, 9*)"
  })
}

test "a placeholder's replies go by time, with notes in HTML" with scenarios {
  input = [
    removed_line(1, none),
    visible(2, 1, votes: 9, time: "10:30:00Z"),
    visible(3, 1, votes: 1, time: "10:00:00Z"),
    visible(4, 3, time: "10:10:00Z"),
  ].join("\n")

  with_tool(() => {
    expect run_command("- out --reply-order time --markup html", input: input)
      == summary(replies: 3, lost: 1, comments: 0, placeholders: 1)
    expect starred() == "1 (3, 4, 2*)"
    expect entry("2").body
      == `<blockquote><p>In reply to <a href="/d/tea#post-1">a removed post</a></p></blockquote>`
        + "\n\nPost 2 about tea."
  })
}

test "a note that a reply gains by time hides a spoiler in either spelling" with scenarios {
  spoilers = "&gt;!The butler!&lt; did it, and >!the maid!&lt; knew"
  input = [
    visible(1, none, time: "09:00:00Z"),
    visible(2, 1, spoilers, votes: 9, time: "10:00:00Z"),
    visible(3, 2, time: "10:20:00Z"),
    visible(4, 1, time: "10:10:00Z"),
  ].join("\n")

  with_tool(() => {
    expect run_command("- out --reply-order time --markup markdown", input: input)
      == summary(replies: 3, lost: 1)
    expect starred() == "1 (2, 4, 3*)"
    expect quote_on("3") == "[spoiler] did it, and [spoiler] knew"
  })
}

// Notes

test "a note goes above the post's own text" with scenarios {
  with_tool(() => {
    expect run_command("in out").exit_code == 0
    expect entry("4").body == "That worked, thank you!"
    expect entry("5").body
      == "> In reply to [Bo](/d/tea#post-2): “How do you get 80 degrees without a thermometer?”\n\nPour it into a cold cup first."
    expect entry("9").body
      == "> In reply to [Eve](/d/tea#post-7): “There's no need for that. It was a fair question.”\n\nAgreed."
    expect entry("6").body == "[removed]"
  })
}

test "--markup chooses the form of a note, and takes only markdown or html" with scenarios {
  with_tool(() => {
    expect run_command("in plain") == sample_summary()
    expect run_command("in markdown --markup markdown") == sample_summary()
    expect run_command("in html --markup html") == sample_summary()
    expect entry("5", "markdown").body == entry("5", "plain").body
    expect entry("5", "html").body
      == `<blockquote><p>In reply to <a href="/d/tea#post-2">Bo</a>: “How do you get 80 degrees without a thermometer?”</p></blockquote>`
        + "\n\nPour it into a cold cup first."

    refused = run_command("in out --markup {each("bbcode", "HTML", "''")}")
    expect refused.exit_code == 2 and refused.stdout == "" and refused.stderr.contains("--markup")
    expect read_file("out/links.csv") is none
  })
}

test "an author with an empty or invisible name is moved, and linked to as unnamed" with scenarios {
  name = each("\u{3164}", "\u{2800}")
  input = [
    visible(1, none),
    visible(2, 1, "At the market", author: name),
    visible(3, 2, author: ""),
    visible(4, 2, "Agreed."),
  ].join("\n")

  with_tool(() => {
    expect run_command("- out", input: input) == summary(replies: 3, lost: 2)
    expect entry("4").body
      == "> In reply to [an unnamed author](/d/tea#post-2): “At the market”\n\nAgreed."

    expect threads() == ["1 2 3 4"]
    expect entry("2").author == name and entry("3").author == ""
    expect entry("4").context?.source.author == name
  })
}

test "a letter with thousands of accents isn't copied into each note" with scenarios {
  with_tool(() => {
    expect quote_of("Look a" + "\u{301}".repeat(5000), answering("Spam")) == "Look…"
  })
}

// Quotes of what readers saw

test "a quote of HTML is plain text, which is escaped in the note but not in its context"
    with scenarios {
  input = export_quoting(
    `<div class="md"><p>I use <a href="https://shop.example/k">this kettle</a> &amp; it&#39;s <em>&lt;great&gt;</em>.</p></div>`,
    beside(none),
    author: `<Eve> "E_"`,
  )

  with_tool(() => {
    expect run_command(`- out --markup html --link '/c?d={discussion}&p={post}'`, input: input)
      == summary(replies: 3, lost: 3, omitted: 1)
    expect entry("5").context?.source == Citation {
      post: "3",
      link: "/c?d=tea&p=3",
      author: `<Eve> "E_"`,
      quote: "I use this kettle & it's <great>.",
    }

    expect entry("5").body
      == `<blockquote><p>In reply to <a href="/c?d=tea&amp;p=3">&lt;Eve&gt; &quot;E_&quot;</a>: “I use this kettle &amp; it's &lt;great&gt;.”</p></blockquote>`
        + "\n\n<p>Thanks</p>"
  })
}

test "tags don't count toward the length of a promoted branch's quote" with scenarios {
  input = export_quoting("<p>{"<b>tea</b> ".repeat(30).trim()}</p>")
  quote = "tea ".repeat(30).trim()
  with_tool(() => {
    expect run_command("- out --markup html --promote-at 1", input: input)
      == summary(replies: 2, lost: 2, comments: 2, promoted: 1)
    expect quote_on("5") == quote
    expect entry("5").body
      == "<blockquote><p>Branched from <a href=\"/d/tea#post-3\">Eve</a>: “{quote}”</p></blockquote>\n\n<p>Thanks</p>"
  })
}

test "a quote of HTML has labels, and leaves out what was quoted, struck or unseen" with scenarios {
  (text, quote) = each(
    (
      `&gt; tea is fine<p>No.<!-- rude --> See <img src="a.png" alt="my pot"> and *this*<pre>x = 1</pre>`,
      "No. See [image] and *this* [code]",
    ),
    (
      `<p>It was <span class="md-spoiler-text">the <span>old</span> butler</span>, for <del>ten</del> five pounds</p>`,
      "It was [spoiler], for … five pounds",
    ),
  )

  with_tool(() => { expect quote_of(text, markup: "html") == quote })
}

test "a quote of Markdown has labels, and a spoiler that's never closed runs to the end"
    with scenarios {
  text = ">!He dies!< and I cried ![tears](a.png) at >!the end\n\nof it all"
  with_tool(() => {
    expect quote_of(text, markup: "markdown") == "[spoiler] and I cried [image] at [spoiler]"
    expect entry("5").body
      == `> In reply to [Eve](/d/tea#post-3): “\[spoiler\] and I cried \[image\] at \[spoiler\]”`
        + "\n\n<p>Thanks</p>"
  })
}

test "a quote of Markdown has no marks, but for those in code or on their own" with scenarios {
  text = "# Tips\n\n- **Never** boil `my_*tea*`, see [the guide](https://example.com/g)\n- 2 * 3 \\* snake_case"
  with_tool(() => {
    expect quote_of(text, markup: "markdown")
      == "Tips Never boil my_*tea*, see the guide 2 * 3 * snake_case"
  })
}

test "a comparison in Markdown doesn't expose the block quote or the spoiler after it"
    with scenarios {
  (text, quote) = each(
    ("If a<b and n=3.\n\n> Bo steals\n\nNo.", "If a<b and n=3. … No."),
    ("If a<b and n=3.\n> Bo steals\n\nNo.", "If a<b and n=3. … No."),
    ("Is a<b when n=3? (>!On Sundays!<)", "Is a<b when n=3? ([spoiler])"),
  )

  with_tool(() => { expect quote_of(text, beside(none), "markdown") == quote })
}

// Repeats of removed words

test "an answer that repeats nothing of a marked-up post is quoted whole" with scenarios {
  with_tool(() => {
    answer = "Here is a good example from 2020"
    expect quote_of(answer, answering(`<p>Buy it <a href="https://scam.example">here</a></p>`))
      == answer
  })
}

test "tags in a removed post don't hide a repeat of it" with scenarios {
  with_tool(() => {
    expect quote_of("Saying Bo is a thief is libel", answering("<p>Bo is <b>a</b> thief</p>"))
      == "Saying…"
  })
}

test "character references don't hide a repeat" with scenarios {
  with_tool(() => {
    expect quote_of("He said I don&#39;t trust Bo&#39;s wife", answering("I don't trust Bo's wife"))
      == "He said…"
  })
}

test "leaving out apostrophes doesn't hide a repeat" with scenarios {
  with_tool(() => {
    expect quote_of("He said I dont trust Bos wife", answering("I don't trust Bo's wife"))
      == "He said…"
  })
}

test "dropping apostrophes and putting spaces for hyphens doesn't hide a repeat" with scenarios {
  (removed, repeat) =
    each(("Bo's a low-life", "Bos a low life"), ("Bos a low life", "Bo's a low-life"))

  with_tool(() => {
    expect quote_of("So {repeat}", beside(removed), each(markups)) == "So…"
  })
}

test "a short post counts when it's all inside a tag" with scenarios {
  with_tool(() => {
    expect quote_of("Saying Bo steals is libel", answering("[spoiler=Bo steals]")) == "Saying…"
  })
}

test "a short answer that was a spoiler below a block quote isn't quoted" with scenarios {
  removed = "> Is Bo honest?\n\n{each(">!", "&gt;!")}Bo steals{each("!<", "!&lt;")}"
  with_tool(() => {
    expect quote_of("So Bo steals", beside(removed), "markdown") == "So…"
  })
}

test "a numbered Markdown link doesn't hide a repeat" with scenarios {
  with_tool(() => {
    removed = "[Bo Lee][1] robs shops\n\n[1]: https://news.example"
    expect quote_of("Saying Bo Lee robs shops is libel", answering(removed)) == "Saying…"
  })
}

test "a link or a comment doesn't hide a repeat, in either post" with scenarios {
  name = each(
    "[Bo Lee](https://en.example/Bo_(cook)#Life)",
    "[Bo Lee](https://a.example/?t[]=1)",
    "[Bo Lee](bo)",
    "[Bo Lee][bo]",
    "Bo Lee <!-- <b>really</b> -->",
  )

  (theirs, mine) = each((name, "Bo Lee"), ("Bo Lee", name))
  with_tool(() => {
    expect quote_of("So {mine} robs the shop", beside("{theirs} robs the shop"), each(markups))
      == "So…"
  })
}

test "a link's address doesn't stop a quote, and a picture doesn't hide a repeat" with scenarios {
  text = "Avoid [this](https://scam.example) saying Bo is ![face](a.png) a thief"
  removed = "Bo is a thief, see https://scam.example"
  with_tool(() => {
    expect quote_of(text, beside(removed, "hidden"), "markdown") == "Avoid this saying…"
  })
}

test "what readers saw of a removed post isn't quoted" with scenarios {
  (removed, repeat, language) = each(
    ("Bo is ![face](a.png) a thief", "Bo is a thief", "markdown"),
    ("Bo is ~~not~~ a thief", "Bo is a thief", "markdown"),
    ("Bo is <span hidden>not</span> a thief", "Bo is a thief", "markdown"),
    ("Bo is <span hidden>not</span> a thief", "Bo is a thief", "html"),
    ("1. Bo steals", "Bo steals", "markdown"),
  )

  with_tool(() => {
    expect quote_of("So {repeat}", beside(removed), language) == "So…"
  })
}

// Repeats of removed links, mail addresses and numbers

test "a link or a mail address counts wherever it stands in a removed post" with scenarios {
  (removed, answer, quote) = each(
    (
      "Buy it [here](https://scam.example) today",
      "Avoid https://scam.example it is fake",
      "Avoid…",
    ),
    (
      `Buy it <a href="https://www.scam.example">here</a> today`,
      "Avoid scam.example it is fake",
      "Avoid…",
    ),
    ("Complain by email:bo@example.com today", "Is bo@example.com his?", "Is…"),
  )

  with_tool(() => { expect quote_of(answer, answering(removed)) == quote })
}

test "a link counts with no scheme, and when it's repeated without its query" with scenarios {
  removed = "Buy it at {each("bit.ly/abc", "https://bit.ly/abc?ref=bo")} today"
  with_tool(() => {
    expect quote_of("Avoid bit.ly/abc it is fake", answering(removed)) == "Avoid…"
  })
}

test "emphasis on a part of a link's host doesn't hide the link" with scenarios {
  removed = "Cheap tea at {each("", "www.")}**scam**.example for you all"
  with_tool(() => {
    expect quote_of("Avoid scam.example please", beside(removed), each(markups)) == "Avoid…"
  })
}

test "spaces in a number don't hide a repeat of it" with scenarios {
  with_tool(() => {
    removed = "His number is 555 123 4567 so ring"
    expect quote_of("Never dial 555 123 4567 please", answering(removed)) == "Never dial…"
  })
}

test "emphasis or slashes in a number don't hide a repeat of it" with scenarios {
  answer = "Never dial {each("**555** **123** **4567**", "555/123/4567")} please"
  with_tool(() => {
    expect quote_of(answer, answering("His number is 555 123 4567 so ring")) == "Never dial…"
  })
}

// Removed posts whose text the export lacks

test "a paragraph of HTML that begins with > isn't quoted" with scenarios {
  with_tool(() => {
    expect quote_of("No.<p>&gt; Bo lives at the old mill<p>Delete that", answering(none))
      == "No. … <p>Delete that"
  })
}

test "a block quote in HTML isn't quoted if it's emphasized or follows a list" with scenarios {
  (answer, quote) = each(
    ("<p>*&gt; Bo lives at the old mill*</p>Delete that", "Delete that"),
    ("<ul>No</ul>&gt; Bo lives at the old mill<p>Delete that", "<ul>No</ul> … <p>Delete that"),
  )

  with_tool(() => { expect quote_of(answer, answering(none)) == quote })
}

test "a quote in <QUOTE> tags isn't quoted" with scenarios {
  with_tool(() => {
    expect quote_of("<QUOTE>Bo lives at the old mill</QUOTE>Delete that", answering(none))
      == "Delete that"
  })
}

test "a deleted post's words in quotation marks aren't quoted from further down" with scenarios {
  input = [
    removed_line(1, none),
    visible(2, 1),
    visible(3, 2, "He said “Bo steals”", author: "Eve"),
    visible(4, 3),
    visible(5, 3, "Oh."),
  ].join("\n")

  with_tool(() => {
    expect run_command("- out", input: input).exit_code == 0
    expect entry("5").body == "> In reply to [Eve](/d/tea#post-3): “He said…”\n\nOh."
  })
}

test "a deleted post's words in single quotation marks aren't quoted" with scenarios {
  with_tool(() => {
    expect quote_of("Don't write ‘Bo is a thief’ here", answering(none)) == "Don't write…"
  })
}

test "the word of a stand-in doesn't stop a quote" with scenarios {
  (state, removed, neighbor) = each(
    ("deleted", "[deleted]", "I deleted the cache and it works"),
    ("hidden", "[removed]", "Removed the lid, all good now"),
  )

  with_tool(() => {
    expect quote_of(neighbor, beside(removed, state)) == neighbor
  })
}

test "a stand-in in HTML stops a quote at a quotation mark, as no text does" with scenarios {
  removed = `<div class="md"><p>[Deleted]</p></div>`
  with_tool(() => {
    expect quote_of(`He said "Bo steals" earlier`, beside(removed)) == "He said…"
  })
}

test "any other wording is real text" with scenarios {
  with_tool(() => {
    expect quote_of("I deleted the cache and it works", beside("Deleted", "hidden")) == "I…"
  })
}

test "an emptied post stops a quote at a quotation mark, as no text does" with scenarios {
  with_tool(() => {
    expect quote_of(`He said "Bo steals" earlier`, beside("<p>&nbsp;</p>"), each(markups))
      == "He said…"
  })
}
