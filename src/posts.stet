// A post, as it was on the old platform.
import time

pub data Post { id: Text, parent: Text?, old_link: Text? = none, content: Content }

// A removed post has no author, votes or text here, so no later step can publish them.
pub type Content = visible(Message) | removed(Removal)

// A missing post is one that the export names as a parent, but has no line for.
pub type Removal = deleted | hidden | missing

pub data Message { author: Text, text: Text, votes: Int = 0, created: time.Timestamp? = none }

// What the posts of an export are written in.
pub type Language = markdown | html

pub fn Post.is_visible(self) -> Bool {
  claim result == (@content is not :removed(_))

  @content is :visible(_)
}
