// Reads the old platform's export, which has one post on each line, as a JSON object.
import json
import time
import ./posts { Content, Language, Message, Post }
import ./removed_text { RemovedText }

pub type Export {
  pub readonly language: Language?,
  // Each discussion's posts. Both are in the order of the export.
  pub readonly discussions: Map<Text, List<Post>> = Map(),
  pub readonly removed_text: RemovedText = RemovedText.new(),
  discussion_of_post: Map<Text, Text> = Map(),
  line_count: Int = 0,
}
  // No two posts share an id, in one discussion or in two.
  claim every discussion, posts in @discussions {
    are_registered(posts, discussion, @discussion_of_post)
  }

spec fn are_registered(
  posts: [Post],
  discussion: Str,
  discussion_of_post: Map<Text, Text>,
) -> Bool {
  posts.all_distinct(post => post.id)
    and every post in posts { discussion_of_post.get(post.id) == discussion }
}

pub data InvalidLine { line_number: Int, reason: Text }
pub data ParentElsewhere { post: Text, parent: Text }
pub data ZeroParent { post: Text }

// Any other field is refused. If "parent_id" were skipped, every reply would become a comment.
const field_names: [Str] = [
  "discussion",
  "id",
  "parent",
  "state",
  "author",
  "text",
  "votes",
  "created",
  "link",
]

pub fn Export.new(language: Language? = none) -> Export { Export { language } }

pub fn Export.add_line(edit self, line: [u8]) {
  @line_count += 1
  if line.trim().is_empty() { return }
  @add_post(json.parse(line).root()) catch e {
    reason = if e.path.is_empty() { "{e.reason}" } else { "{e.path}: {e.reason}" }
    fail InvalidLine { line_number: @line_count, reason }
  }
}

fn Export.add_post(edit self, fields: json.Node) {
  fields.deny_unknown_names(field_names)
  discussion = read_id(fields.at("discussion"))
  post = Post {
    id: read_id(fields.at("id")),
    parent: if fields.at("parent").has_value() { read_id(fields.at("parent")) } else { none },
    old_link: fields.at("link").opt_text(),
    content: read_content(fields),
  }

  if @discussion_of_post.has(post.id) { fail fields.at("id").error("is the id of an earlier post") }
  if not post.is_visible() {
    @removed_text.add(discussion, fields.at("text").opt_text(), @language)
  }

  @discussion_of_post[post.id] = discussion
  @discussions.get_or_insert(discussion, []).push(post)
}

// Call this after the last line. It adds a top-level post for each parent that has no line, since
// some platforms erase a deleted post altogether.
pub fn Export.add_missing_parents(edit self) {
  // A parent of 0 may mean no parent, so a post 0 is never made up.
  claim every discussion, posts in @discussions {
    every post in posts {
      if post.id == "0" { (old @discussions)[discussion].has(post) }
    }
  }

  @refuse_zero_parents()
  for discussion, edit posts in @discussions {
    invariant every id, group in @discussions { are_registered(group, id, @discussion_of_post) }

    spec known = @discussion_of_post
    var missing = List<Post>()
    for post in posts {
      invariant every id, found_in in known { @discussion_of_post.get(id) == found_in }
      invariant are_registered(missing, discussion, @discussion_of_post)
      invariant every added in missing { not known.has(added.id) }

      parent = post.parent else continue
      if @discussion_of_post.get(parent) is some(found_in) {
        if found_in != discussion { fail ParentElsewhere { post: post.id, parent } }
      } else {
        @discussion_of_post[parent] = discussion
        @removed_text.add(discussion, none, @language)
        missing.push(Post { id: parent, parent: none, content: :removed(:missing) })
      }
    }

    posts.append(missing)
  }
}

// Many platforms mark a top-level post with a parent of 0, and an erased post 0 looks the same.
fn Export.refuse_zero_parents(self) {
  claim succeeds
    == (@discussion_of_post.has("0") or every _, posts in @discussions {
      every post in posts { post.parent != "0" }
    })

  if @discussion_of_post.has("0") { return }
  for _, posts in @discussions {
    for post in posts {
      if post.parent == "0" { fail ZeroParent { post: post.id } }
    }
  }
}

fn read_id(field: json.Node) -> Text {
  if field.as_int() is some(number) { return "{number}" }

  // A whole number may be too large for an Int.
  if field.value() is :number(written) and written.trim_prefix("-").bytes.all(c => c.is_digit()) {
    return written
  }

  id = field.text(min: 1)

  // A browser would read these as steps in a link's path, however they were encoded.
  if id == "." or id == ".." { fail field.error("can't be . or ..") }
  id
}

// The state has no default, since a wrong guess would publish a hidden post.
fn read_content(fields: json.Node) -> Content {
  match fields.at("state").text() {
    "visible" => :visible(read_message(fields))
    "deleted" => :removed(:deleted)
    "hidden" => :removed(:hidden)
    else => fail fields.at("state").error("must be visible, deleted or hidden")
  }
}

fn read_message(fields: json.Node) -> Message {
  Message {
    author: fields.at("author").text(),
    text: fields.at("text").text(),
    votes: fields.at("votes").opt_int() else 0,
    created: read_time(fields.at("created")),
  }
}

fn read_time(field: json.Node) -> time.Timestamp? {
  written = try field.opt_text()
  time.Timestamp.parse(written) catch _ {
    fail field.error("must be a time such as 2020-01-31T09:30:00Z")
  }
}
