// Compares whole migrations with a slow, recursive model that's written from README.md.
import ./discussion { Entry }

type State = visible | also_visible | deleted | hidden

// How a post repeats its parent's words, if it does.
type Style = plain | marked | tagged | paragraph | pasted

type Votes = Int where -1 <= it <= 1
type PromoteAt = Int where 1 <= it <= 3
data Draft { parent: u8, state: State, votes: Votes, style: Style }
type Drafts = List<Draft> where it.size <= 40

// A post's id is its position. The export lists the posts backward, so answers come first.
type Model { drafts: Drafts, promote_at: PromoteAt }

data Spot { post: Int, comment: Int }

fn Model.parent(self, post: Int) -> Int? {
  back = Int(@drafts[post].parent) % 5
  if back < post { post - 1 - back } else { none }
}

fn Model.is_visible(self, post: Int) -> Bool { @drafts[post].state is :visible | :also_visible }

// No two posts share a word, and each word says whether its post is visible.
fn Model.own_text(self, post: Int) -> Text {
  word = if @is_visible(post) { "public{post}" } else { "secret{post}" }
  "{word}a {word}b {word}c {word}d {word}e"
}

// Only visible posts repeat others, so that no public word is in a removed post.
fn Model.text(self, post: Int) -> Text {
  own = @own_text(post)
  if not @is_visible(post) { return own }
  theirs = @own_text(@parent(post) else return own)
  match @drafts[post].style {
    :plain => own
    :marked => "> {theirs}\n\n{own}"
    :tagged => "[quote]{theirs}[/quote]{own}"
    :paragraph => "<p>&gt; {theirs}</p>{own}"
    :pasted => "{own} {theirs}"
  }
}

fn Model.migrate(self) -> Migration {
  var export = Export.new()
  for post, draft in reverse @drafts {
    var line = json.object().put("discussion", "d").put("id", post).put("parent", @parent(post))
    line = line.put("state", if @is_visible(post) { "visible" } else { draft.state.name })
    line = line.put("author", "author{post}").put("votes", draft.votes).put("text", @text(post))
    export.add_line(line.finish())
  }

  export.add_missing_parents()
  Migration.of(export, `/{post}`, @promote_at)
}

fn Model.size(self, post: Int) -> Int {
  below = @answers(post).sum(answer => @size(answer))
  if @is_visible(post) { below + 1 } else { below }
}

fn Model.answers(self, parent: Int?) -> List<Int> {
  List
    .filled_by(@drafts.size, post => post)
    .filter(post => @parent(post) == parent)
    .sorted_by(post => (if @is_visible(post) { -@drafts[post].votes } else { 2 }, -post))
}

// Adds a branch to the last thread, and what's promoted from it to `later`.
fn Model.walk(
  self,
  post: Int,
  comment: Int,
  is_aside: Bool,
  edit here: List<Spot>,
  edit later: List<Spot>,
) {
  if @size(post) == 0 { return }
  if is_aside and @is_visible(post) and @size(post) >= @promote_at {
    later.append(@threads(post))
    return
  }

  here.push(Spot { post, comment })
  main = @answers(post).min_by(answer => -@size(answer))
  for answer in @answers(post) {
    starts_aside = answer != main or (is_aside and not @is_visible(post))
    @walk(answer, comment, starts_aside, edit here, edit later)
  }
}

fn Model.threads(self, comment: Int) -> List<Spot> {
  var here = List<Spot>(), later = List<Spot>()
  @walk(comment, comment, false, edit here, edit later)
  here + later
}

fn Model.shown(self) -> List<Spot> { @answers(none).flat_map(comment => @threads(comment)) }

fn Model.note(self, shown: [Spot], at: Int) -> Text? {
  Spot { post, comment } = shown[at]
  parent = try @parent(post)
  above = shown[at - 1].post
  is_in_flat_run = parent == comment and @parent(above) == comment
  if post != comment and (above == parent or is_in_flat_run or not @is_visible(post)) {
    return none
  }

  label = if post == comment { "Branched from" } else { "In reply to" }
  if not @is_visible(parent) { return "> {label} [a removed post](/{parent})" }
  var quote = @own_text(parent)
  if @drafts[parent].style == :pasted and @parent(parent) is some(source) {
    quote.add(if @is_visible(source) { " {@own_text(source)}" } else { "…" })
  }

  "> {label} [author{parent}](/{parent}): “{quote}”"
}

// Each entry from top to bottom, with the id of its thread's comment.
fn entries(migration: Migration) -> List<(Entry, Text)> {
  var all = List<(Entry, Text)>()
  for thread in migration.discussions.flat_map(discussion => discussion.comments) {
    for entry in [copy thread.comment] + thread.replies { all.push((entry, thread.comment.id)) }
  }

  all
}

test "the discussions match the model" (model: Model) {
  shown = model.shown()
  expected = List.filled_by(shown.size, at => {
    Spot { post, comment } = shown[at]
    text = if model.is_visible(post) { model.text(post) } else { "[removed]" }
    body = if model.note(shown, at) is some(note) { "{note}\n\n{text}" } else { text }
    "{post} under {comment}: {body}"
  })

  expect entries(model.migrate())
      .map(((entry, comment)) => "{entry.id} under {comment}: {entry.body}")
    == expected
}

test "the links and the lost parents match the model" (model: Model) {
  shown = model.shown()
  var links = List<Text>(), lost = List<Text>()
  for post in 0..model.drafts.size {
    comment = shown.first_where(each => each.post == post)?.comment
    kind = if comment == post { "comment" } else { "reply" }
    links.push(match comment {
      none => "d,{post},omitted,,"
      some(_) => "d,{post},{if model.is_visible(post) { kind } else { "placeholder" }},,/{post}"
    })

    parent = model.parent(post) else continue
    match comment {
      none => lost.push("d,{post},{parent},,omitted")
      some(under) if under == post => lost.push("d,{post},{parent},,promoted")
      some(under) => if under != parent { lost.push("d,{post},{parent},{under},flattened") }
    }
  }

  files = Map.of_pairs(model.migrate().files())
  expect files["links.csv"].lines()[1..].sorted().join("\n") == links.sorted().join("\n")
  expect files["lost_parents.csv"].lines()[1..].sorted().join("\n") == lost.sorted().join("\n")
}

// This one doesn't depend on the model's idea of the layout.
test "nothing is lost, out of order or leaked" (model: Model) {
  all = entries(model.migrate())
  for post in 0..model.drafts.size {
    if model.is_visible(post) { expect all.count(((entry, _)) => entry.id == "{post}") == 1 }
  }

  for at, (entry, comment) in all {
    post = entry.id.to_int() else panic("the model's ids are numbers")
    if not model.is_visible(post) { expect entry.author is none and entry.body == "[removed]" }
    expect not entry.body.trim_suffix(model.text(post)).contains("secret")
    expect not (entry.context?.source.quote else "").contains("secret")

    parent = model.parent(post) else continue
    expect all[..at].any(((earlier, _)) => earlier.id == "{parent}")
    if entry.id == comment {
      expect entry.body.starts_with("> Branched from") and entry.body.contains("](/{parent})")
      expect all.count(((other, under)) => under == comment and other.state == "visible")
        >= model.promote_at
    }
  }
}
