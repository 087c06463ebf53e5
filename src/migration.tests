// Compares whole migrations with a slow, recursive model that's written from README.md.
import csv
import ./discussion { Entry }
import ./export { ZeroParent }

// An erased post is deleted, and the export has no text for it. A blanked one has only a stand-in
// or empty tags, and a missing one has no line at all.
type State = visible | also_visible | deleted | hidden | often_visible | erased | blanked | missing

const stand_ins: [Str] = ["<p>[Deleted]</p>", "", "[deleted]", " [REMOVED]", "<p>&nbsp;</p>"]

type Topic = tea | jam | rum

// The second is the same time as the first, and the third is spelled as if it were earlier.
table Time | written: Str                     | in_utc: Str                      | rank: Int {
  morning  | "2020-01-01T09:00:00Z"           | "2020-01-01T09:00:00Z"           | 0
  abroad   | "2020-01-01T14:00:00+05:00"      | "2020-01-01T09:00:00Z"           | 0
  evening  | "2020-01-01T08:00:00-12:00"      | "2020-01-01T20:00:00Z"           | 1
  later    | "2020-01-01T20:00:00.000000001Z" | "2020-01-01T20:00:00.000000001Z" | 2
  far      | "9999-12-31T23:59:59Z"           | "9999-12-31T23:59:59Z"           | 3
}

// How a post repeats another's words, if it does.
type Style = plain | marked | tagged | paragraph | pasted | in_marks

type Votes = Int where -1 <= it <= 1
type PromoteAt = Int where 1 <= it <= 3

data Draft {
  parent: u8,
  state: State,
  votes: Votes,
  style: Style,
  source: u8?,  // The post that it repeats, in any discussion, if that's not its parent.
  is_long: Bool,
  is_unnamed: Bool,
  topic: Topic,
  time: Time?,
  line: u8,
}

type Drafts = List<Draft> where it.size <= 40

// A post's id is its position.
type Model {
  drafts: Drafts,
  promote_at: PromoteAt,
  language: Language? = none,
  order: layout.ReplyOrder = :branch,
}

data Spot { post: Int, comment: Int }

fn Model.parent(self, post: Int) -> Int? {
  back = Int(@drafts[post].parent) % 5
  if back < post and @drafts[post].state != :missing { post - 1 - back } else { none }
}

fn Model.topic(self, post: Int) -> Topic {
  if @parent(post) is some(parent) { @topic(parent) } else { @drafts[post].topic }
}

// The posts that have a line, in a drawn order. Where that ties, answers come first.
fn Model.exported(self) -> List<Int> {
  List
    .filled_by(@drafts.size, post => post)
    .filter(post => @drafts[post].state != :missing)
    .sorted_by(post => (@drafts[post].line, -post))
}

// Those, and then the missing ones that they name.
fn Model.posts(self) -> List<Int> {
  var posts = @exported()
  for post in @exported() {
    if @parent(post) is some(parent) { posts.push_unique(parent) }
  }

  posts
}

// A parent of 0 that has no line may be the mark of a top-level post.
fn Model.is_refused(self) -> Bool { @posts().has(0) and not @exported().has(0) }

fn Model.topics(self) -> List<Topic> {
  var topics = List<Topic>()
  for post in @exported() { topics.push_unique(@topic(post)) }
  topics
}

fn Model.link(self, post: Int) -> Text { "/{@topic(post).name}/{post}" }

fn Model.author(self, post: Int) -> Text {
  if @drafts[post].is_unnamed { ["", " \u{200b}\u{2800}"][post % 2] } else { "author{post}" }
}

fn Model.is_visible(self, post: Int) -> Bool {
  @drafts[post].state is :visible | :also_visible | :often_visible
}

fn Model.has_text(self, post: Int) -> Bool {
  @drafts[post].state is not :erased | :blanked | :missing
}

fn Model.state(self, post: Int) -> Text {
  match @drafts[post].state {
    :visible | :also_visible | :often_visible => "visible"
    :deleted | :erased | :blanked => "deleted"
    :hidden => "hidden"
    :missing => "missing"
  }
}

// No two posts share a word, and each word says whether its post is visible. Only a long post has
// enough words to be recognized in another discussion.
fn Model.own_text(self, post: Int) -> Text {
  word = if @is_visible(post) { "public{post}" } else { "secret{post}" }
  short = "{word}a {word}b {word}c {word}d {word}e"
  if @drafts[post].is_long { "{short} {word}f {word}g {word}h" } else { short }
}

fn Model.source(self, post: Int) -> Int? {
  if @drafts[post].style == :plain { return none }
  if @drafts[post].source is some(drawn) { Int(drawn) % @drafts.size } else { @parent(post) }
}

fn Model.text(self, post: Int) -> Text {
  own = @own_text(post)
  theirs = @own_text(@source(post) else return own)
  match @drafts[post].style {
    :plain => own
    :marked => "> {theirs}\n\n{own}"
    :tagged => "[quote]{theirs}[/quote]{own}"
    :paragraph => "<p>&gt; {theirs}</p>{own}"
    :pasted => "{own} {theirs}"
    :in_marks => "{own} \"{theirs}\""
  }
}

// All of the post's words, with a space on either side of each and no markup.
fn Model.bare_text(self, post: Int) -> Text {
  own = @own_text(post)
  theirs = @own_text(@source(post) else return " {own} ")
  if @drafts[post].style is :pasted | :in_marks { " {own} {theirs} " } else { " {theirs} {own} " }
}

fn Model.begins_repeat(self, topic: Topic, words: [Str]) -> Bool {
  @exported().any(post => {
    if @is_visible(post) or not @has_text(post) { return false }
    length = if @topic(post) == topic { 4 } else { 8 }
    words.size >= length
      and @bare_text(post).contains(" {words[..length].join(" ").replace("\"", "")} ")
  })
}

fn Model.answers_removed_post(self, post: Int) -> Bool {
  @parent(post) is some(parent) and not @is_visible(parent)
}

fn Model.stops_at_quotation(self, post: Int) -> Bool {
  @answers_removed_post(post)
    or @posts().any(other => @topic(other) == @topic(post) and not @has_text(other))
}

fn Model.quote(self, post: Int) -> Text? {
  // In HTML, no blank line ends a block quote that begins the post.
  if @language == :html and @drafts[post].style == :marked and @source(post) is not none {
    return none
  }

  text = if @drafts[post].style is :pasted | :in_marks { @text(post) } else { @own_text(post) }
  words = text.words().list()
  for at, word in words {
    if words[..at + 1].join(" ").size > 120
        or @begins_repeat(@topic(post), words[at..])
        or (word.starts_with("\"") and @stops_at_quotation(post)) {
      return if at == 0 { none } else { words[..at].join(" ") + "…" }
    }
  }

  text
}

fn Model.migrate(self) -> Migration {
  var export = Export.new(@language)
  for post in @exported() {
    draft = @drafts[post]
    var line = json.object().put("discussion", @topic(post).name).put("id", post)
    line = line.put("parent", @parent(post)).put("state", @state(post)).put("link", "/old/{post}")
    if draft.time is some(time) { line = line.put("created", time.written) }
    line = line.put("author", @author(post)).put("votes", draft.votes)
    if @has_text(post) { line = line.put("text", @text(post)) }
    if draft.state == :blanked { line = line.put("text", stand_ins[post % stand_ins.size]) }

    export.add_line(line.finish())
  }

  export.add_missing_parents()
  Migration.of(export, `/{discussion}/{post}`, @promote_at, @order)
}

fn Model.size(self, post: Int) -> Int {
  var below = 0
  for answer in post + 1..@drafts.size {
    if @parent(answer) == post { below += @size(answer) }
  }

  if @is_visible(post) { below + 1 } else { below }
}

// A post that has no time in discussions.json ranks last.
fn Model.age_rank(self, post: Int) -> Int {
  if @is_visible(post) and @drafts[post].time is some(time) { time.rank } else { 4 }
}

fn Model.answers(self, parent: Int?) -> List<Int> {
  @posts().filter(post => @parent(post) == parent).sorted_by(post => {
    if @is_visible(post) { (-@drafts[post].votes, @age_rank(post)) } else { (2, 0) }
  })
}

// Adds a branch to the last thread, and what's promoted from it to `later`.
fn Model.walk(
  self,
  post: Int,
  comment: Int,
  is_aside: Bool,
  edit here: List<Spot>,
  edit later: List<Spot>,
) {
  if @size(post) == 0 { return }
  if is_aside and @is_visible(post) and @size(post) >= @promote_at {
    later.append(@threads(post))
    return
  }

  here.push(Spot { post, comment })
  main = @answers(post).min_by(answer => -@size(answer))
  for answer in @answers(post) {
    starts_aside = answer != main or (is_aside and not @is_visible(post))
    @walk(answer, comment, starts_aside, edit here, edit later)
  }
}

fn Model.threads(self, comment: Int) -> List<Spot> {
  var here = List<Spot>(), later = List<Spot>()
  @walk(comment, comment, false, edit here, edit later)
  if @order == :branch { return here + later }

  var by_time: List<Spot> = [here.first() else return later]
  for spot in here.sorted_by(spot => @age_rank(spot.post)) { @add_below_parent(spot, edit by_time) }
  by_time + later
}

// If the post that it answered hasn't come yet, that comes now.
fn Model.add_below_parent(self, spot: Spot, edit thread: List<Spot>) {
  if thread.has(spot) { return }
  if @parent(spot.post) is some(post) { @add_below_parent(Spot { ..spot, post }, edit thread) }
  thread.push(spot)
}

fn Model.shown(self) -> List<Spot> {
  @topics()
    .flat_map(topic => @answers(none).filter(post => @topic(post) == topic))
    .flat_map(comment => @threads(comment))
}

fn Model.note(self, shown: [Spot], at: Int) -> Text? {
  Spot { post, comment } = shown[at]
  parent = try @parent(post)
  above = shown[at - 1].post
  is_in_flat_run = parent == comment and @parent(above) == comment
  if post != comment and (above == parent or is_in_flat_run or not @is_visible(post)) {
    return none
  }

  label = if post == comment { "Branched from" } else { "In reply to" }
  if not @is_visible(parent) { return @line_of_note(label, "a removed post", parent, "") }
  quote = @quote(parent).map(words => ": “{words}”") else ""
  name = if @drafts[parent].is_unnamed { "an unnamed author" } else { @author(parent) }
  @line_of_note(label, name, parent, quote)
}

fn Model.line_of_note(self, label: Str, name: Str, parent: Int, quote: Str) -> Text {
  if @language != :html { return "> {label} [{name}]({@link(parent)}){quote}" }
  link = "<a href=\"{@link(parent)}\">{name}</a>"
  "<blockquote><p>{label} {link}{quote.replace("\"", "&quot;")}</p></blockquote>"
}

// An entry of discussions.json, with the ids of its discussion and of its thread's comment.
data Written { entry: Entry, topic: Text, comment: Text }

fn read_entries(migration: Migration) -> List<Written> {
  var all = List<Written>()
  for moved in json.decode<List<Discussion>>(Map.of_pairs(migration.files())["discussions.json"]) {
    for thread in moved.comments {
      for entry in [copy thread.comment] + thread.replies {
        all.push(Written { entry, topic: moved.id, comment: thread.comment.id })
      }
    }
  }

  all
}

test "an export is refused if the model's is" (model: Model) {
  if model.is_refused() { expect model.migrate() fails ZeroParent { .. } }
}

test "the discussions match the model" (model: Model) {
  if model.is_refused() { return }
  shown = model.shown()
  expected = List.filled_by(shown.size, at => {
    Spot { post, comment } = shown[at]
    text = if model.is_visible(post) { model.text(post) } else { "[removed]" }
    body = if model.note(shown, at) is some(note) { "{note}\n\n{text}" } else { text }
    time = if model.is_visible(post) { model.drafts[post].time?.in_utc else "" } else { "" }
    "{post} in {model.topic(post).name} under {comment}, {model.state(post)} {time}: {body}"
  })

  migration = model.migrate()
  expect migration.discussions.map(moved => moved.id) == model.topics().map(topic => "{topic.name}")
  expect migration.missing_parents == model.posts().size - model.exported().size
  expect read_entries(migration).map(written => {
    Written { entry, topic, comment } = written
    time = entry.created.map(created => "{created}") else ""
    "{entry.id} in {topic} under {comment}, {entry.state} {time}: {entry.body}"
  }) == expected
}

test "the links and the lost parents match the model" (model: Model) {
  if model.is_refused() { return }
  shown = model.shown()
  var links = List<Text>(), lost = List<Text>()
  for post in model.posts() {
    row = "{model.topic(post).name},{post}"
    old_link = if model.drafts[post].state == :missing { "" } else { "/old/{post}" }
    comment = shown.first_where(each => each.post == post)?.comment
    kind = if not model.is_visible(post) {
      "placeholder"
    } else if comment == post {
      "comment"
    } else {
      "reply"
    }

    links.push(match comment {
      none => "{row},omitted,{old_link},"
      some(_) => "{row},{kind},{old_link},{model.link(post)}"
    })

    parent = model.parent(post) else continue
    match comment {
      none => lost.push("{row},{parent},,omitted")
      some(under) if under == post => lost.push("{row},{parent},,promoted")
      some(under) => if under != parent { lost.push("{row},{parent},{under},flattened") }
    }
  }

  files = Map.of_pairs(model.migrate().files())
  expect files["links.csv"].lines()[1..].sorted().join("\n") == links.sorted().join("\n")
  expect files["lost_parents.csv"].lines()[1..].sorted().join("\n") == lost.sorted().join("\n")
}

test "the summary matches the model" (model: Model) {
  if model.is_refused() { return }
  shown = model.shown()
  visible = shown.filter(spot => model.is_visible(spot.post))
  comments = visible.filter(spot => spot.comment == spot.post)
  promoted = comments.count(spot => model.parent(spot.post) is not none)
  lost = model.posts().count(post => {
    model.parent(post) is some(parent) and not shown.has(Spot { post, comment: parent })
  })

  expect model.migrate().summary() == """
    discussions: {model.topics().size}
    comments: {comments.size} ({promoted} promoted)
    replies: {visible.size - comments.size}
    placeholders: {shown.size - visible.size}
    omitted: {model.posts().size - shown.size}
    lost parents: {lost}
    parents missing from the export: {model.posts().size - model.exported().size}
    """
}

test "the order of replies changes no post's comment, no row of a list and no count" (
  model: Model,
) {
  if model.is_refused() { return }
  by_branch = Model { ..model, order: :branch }.migrate()
  by_time = Model { ..model, order: :time }.migrate()
  expect by_time.links == by_branch.links and by_time.lost_parents == by_branch.lost_parents
  expect by_time.summary() == by_branch.summary()
  expect sorted_threads(by_time) == sorted_threads(by_branch)
}

// The id of each comment in order, with the ids of its replies in no order.
fn sorted_threads(migration: Migration) -> List<(Text, List<Text>)> {
  migration.discussions.flat_map(moved => moved.comments.map(thread => {
    (copy thread.comment.id, thread.replies.map(reply => copy reply.id).sorted())
  }))
}

// README.md says that a copy of a removed post may be quoted if it's unmarked or from outside its
// discussion, and the export lacks that post's text or has too few of its words.
fn Model.is_unrecognizable(self, post: Int) -> Bool {
  source = @source(post) else return false
  style = @drafts[post].style
  is_outside = @topic(source) != @topic(post) or not @posts().has(source)
  is_unmarked =
    style == :pasted or (style == :in_marks and is_outside and not @answers_removed_post(post))
  is_known = @has_text(source) and (@topic(source) == @topic(post) or @drafts[source].is_long)
  @is_visible(post) and is_unmarked and not @is_visible(source) and not is_known
}

// This one doesn't depend on the model's idea of the layout.
test "nothing is lost, out of order or leaked" (model: Model) {
  if model.is_refused() { return }
  all = read_entries(model.migrate())
  for post in 0..model.drafts.size {
    if model.is_visible(post) {
      expect all.count(written => written.entry.id == "{post}") == 1
    }
  }

  for at, written in all {
    Written { entry, topic, comment } = written
    post = entry.id.to_int() else panic("the model's ids are numbers")
    if model.is_visible(post) { expect entry.author == model.author(post) }
    if not model.is_visible(post) { expect entry.author is none and entry.body == "[removed]" }
    if not (model.parent(post) is some(quoted) and model.is_unrecognizable(quoted)) {
      expect not entry.body.trim_suffix(model.text(post)).contains("secret")
      expect not (entry.context?.source.quote else "").contains("secret")
    }

    parent = model.parent(post) else continue
    expect all[..at].any(earlier => earlier.entry.id == "{parent}" and earlier.topic == topic)
    if entry.id == comment {
      if model.language == :html {
        expect entry.body.starts_with("<blockquote><p>Branched from <a href=\"/{topic}/{parent}\">")
      } else {
        expect entry.body.starts_with("> Branched from")
          and entry.body.contains("](/{topic}/{parent})")
      }

      expect all.count(other => other.comment == comment and other.entry.state == "visible")
        >= model.promote_at
    }
  }
}

// Drawn migrations seldom have a removed post, a copy of it and a note on the copy all at once.
test "a marked copy of a removed post isn't quoted, wherever it is in the discussion" {
  plain = Draft {
    parent: 0,
    state: :visible,
    votes: 0,
    style: :plain,
    source: none,
    is_long: false,
    is_unnamed: false,
    topic: :tea,
    time: none,
    line: 0,
  }

  // Posts 1 to 3 are a chain. Post 4 answers any of them or none, and has two answers of its own.
  // Post 0 stands apart, since it can't be a missing parent.
  removed = Draft { ..plain, parent: 4, state: each(State.hidden, :erased, :blanked, :missing) }
  style = each(Style.marked, :tagged, :paragraph, :in_marks)
  repeating = Draft { ..plain, parent: each(0, 1, 2, 4), style, source: 1 }
  model = Model {
    drafts: [plain, removed, plain, plain, repeating, plain, Draft { ..plain, parent: 1 }],
    promote_at: 1,
  }

  notes = read_entries(model.migrate()).filter_map(written => written.entry.context)
  quote = notes.first_where(note => note.source.post == "4")?.source.quote else ""
  expect quote.trim_suffix("…") == model.own_text(4)
}

// The claims stop at the rows of the two lists, and the model's ids need no escaping.
test "the CSV files read back as their rows, whatever is in an id or an old link" (text: Text) {
  odd = text + each("", ",", "\"", "\n", "\r", " ")
  var export = Export.new()
  for at in 0..3 {
    var line = json.object().put("discussion", "d{odd}").put("id", "{at}{odd}")
    if at > 0 { line = line.put("parent", "{at - 1}{odd}") }
    line = line.put("state", "visible").put("author", "A").put("text", "").put("link", "/{odd}")
    export.add_line(line.finish())
  }

  migration = Migration.of(export, links.default_pattern, 5, :branch)
  files = Map.of_pairs(migration.files())
  expect csv.decode<LinkRow>(files["links.csv"], ',') == migration.links
  expect csv.decode<LostParent>(files["lost_parents.csv"], ',') == [
    LostParent {
      discussion: "d{odd}",
      post: "2{odd}",
      old_parent: "1{odd}",
      new_parent: "0{odd}",
      reason: :flattened,
    },
  ]
}
