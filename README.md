# Deep Threads Made Shallow

`shallow` is a command for moving a community to a new platform. On the old platform, any post can answer any other, so discussions branch many levels deep. The new one has only comments and their direct replies.

The command reads an export of the old posts, and writes the same discussions with one level of replies. A large side conversation becomes a comment of its own. A reply that ends up apart from the post that it answered gets a note, which names that post's author, links to it and quotes its first words. The words of deleted and hidden posts are kept out of those quotes.

## Try it
[examples/tea.jsonl](examples/tea.jsonl) is a discussion of 16 posts, with one post on each line. From the top of this project, build the command and run it on that file:

    stet build -o tmp/shallow
    tmp/shallow examples/tea.jsonl tmp/tea

The second line prints this summary:

    discussions: 1
    comments: 3 (1 promoted)
    replies: 11
    placeholders: 1
    omitted: 1
    lost parents: 11
    parents missing from the export: 0

One side conversation was promoted to a comment. A hidden post that had an answer became the placeholder `[removed]`, and a deleted post that had none was omitted. Eleven posts are no longer direct replies to the posts that they answered.

The command also writes three files into the new folder tmp/tea. It never overwrites anything, so name another folder to run it again.

**discussions.json** has the comments and replies, ready to post. Post 5 answered Bo, but it now comes after two other replies, so its `body` begins with a note:

    > In reply to [Bo](/d/tea#post-2): “How do you get 80 degrees without a thermometer?”

    Pour it into a cold cup first.

**links.csv** gives each post's old and new link. It begins:

    discussion,post,outcome,old_link,new_link
    tea,1,comment,/t/tea/1,/d/tea#post-1
    tea,2,reply,/t/tea/2,/d/tea#post-2

**lost_parents.csv** lists those eleven posts, each with the post that it answered. It begins:

    discussion,post,old_parent,new_parent,reason
    tea,3,2,1,flattened
    tea,4,3,1,flattened

To move your own posts, write them in the form that [The export](#the-export) describes, and see [Options](#options).

## What you can rely on
Some rules are proved, which means that the compiler has checked them for every run that isn't refused. The proofs start from the posts that were read. These are the main ones:
- Every visible post appears exactly once, with its text unchanged, and after the post that it answered.
- A promoted branch has a link back to the post that it answered.
- A deleted or hidden post is never quoted itself, and its placeholder has neither its text nor its author.
- Every post has a row of links.csv, and every answer that lost its parent has a row of lost_parents.csv.

Other parts are only tested. They include reading the export, reading Markdown and HTML, choosing which branches to promote, and writing the files. **Finding removed words in a visible post that repeats them is only tested too.** Some repeats, such as a paraphrase, can't be recognized at all, and may be quoted. [Quotes](#quotes) lists those.

The full lists are at the end, under [What's proved](#whats-proved) and [What's only tested](#whats-only-tested).

## Options
| Option | What it sets | Default |
|-|-|-|
| `--link PATTERN` | A post's address on the new platform. It has to contain `{post}`, and may contain `{discussion}`. | `/d/{discussion}#post-{post}` |
| `--promote-at N` | How many visible posts a side conversation needs to become a comment. | 5 |
| `--markup markdown` or `html` | What the posts are written in, so that a quote shows what readers saw. | A quote shows a post as it was typed. |
| `--reply-order branch` or `time` | Whether a comment's replies keep each branch together, or go oldest first. | `branch` |

For example:

    tmp/shallow examples/tea.jsonl tmp/tea2 --promote-at 3 --link 'https://new.example/{discussion}#c{post}'
    tmp/shallow examples/tea.jsonl tmp/tea3 --markup html
    tmp/shallow examples/tea.jsonl tmp/tea4 --reply-order time

## The export
The export has one post on each line, as JSON, in any order. Name it `-` to read standard input.

    {"discussion":"tea","id":2,"parent":1,"state":"visible","author":"Bo","votes":9,"text":"How?"}

| Field | Meaning |
|-|-|
| `discussion`, `id` | Strings or whole numbers. No two posts in the export share an id. |
| `parent` | The post that it answered, in the same discussion. It's null or absent for a top-level post. |
| `state` | `visible`, `deleted` or `hidden`. |
| `author`, `text` | Needed for a visible post, and may be any string, even an empty one. Give a removed post's text too if you have it, so that it can be kept out of quotes. |
| `votes`, `created`, `link` | Optional: a whole number, an RFC 3339 time and the old permanent link. |

Any other field is refused, and so are parents that go round in a circle.

**A parent of `0`.** Many platforms mark a top-level post that way, but that can't be told from an answer to a post 0 that was erased. So if any post has the parent `0` or `"0"`, and no post in the export has that id, the export is refused. Make a top-level post's parent `null`, or leave it out. An erased post 0 needs a line of its own, as deleted:

    {"discussion":"tea","id":0,"state":"deleted"}

No other parent is special. `-1` is an id like any other, so top-level posts that are marked that way become replies to one `[removed]`, if the export has only one discussion.

**Stand-ins.** A removed post's text is a stand-in if it's `[deleted]` or `[removed]`, in either case of letters, with nothing around it but white space and HTML tags. The output is then exactly as if the post had no `text`. Any other wording, such as `Deleted`, `\[removed\]` or `[removed by a moderator]`, is real text, so leave any other stand-in out of the export.

There's one exception, so that removed text can't resurface. A quote still stops before a link, a mail address, a number or four words in a row from an `href`, a `src`, an `alt`, a `title` or a comment around a stand-in. So `<a href="https://scam.example">[removed]</a>` keeps that link out of quotes.

**Emptied posts.** The export also lacks a removed post's text if it has only white space, no-break spaces and HTML tags, whatever the tags, as `<p>&nbsp;</p>` does. Anything inside those tags is still removed text.

## The output
The output folder has to be new or empty, and it appears whole or not at all.
- **discussions.json** has each discussion's comments and their replies, in order. Each `body` is ready to post. If a note was added above it, `context` has the note's parts.
- **links.csv** has each post's old and new link, and whether it became a `comment`, a `reply` or a `placeholder`, or was `omitted`. An omitted post has no new link.
- **lost_parents.csv** has each post that's no longer a direct reply to its parent, because it was `flattened`, `promoted` or `omitted`.

A million posts (360 MB) take about 20 seconds and 2.2 GB of memory, and a few seconds more with `--markup`.

| Exit code | Meaning |
|-|-|
| 0 | The output is written, and the summary is printed. |
| 1 | The export has a mistake. |
| 2 | An option is bad, or the export can't be read. |
| 3 | The output can't be written. |
| 101 or 141 | If only the summary can't be printed, it exits with one of these, and the output is complete. |

## How posts are moved
**Order.** The answers to a post, and the top-level posts, go by most votes and then oldest first, with removed posts last. Each is followed by its whole branch. That's `--reply-order branch`, the default.

**Order by time.** Use `--reply-order time` if the new platform shows a comment's replies oldest first. Notes are chosen for the order in discussions.json, so otherwise a reply could stand far from what it answers with no note.
- The replies under each comment, a promoted one too, go oldest first by their `created`. Those with no time, such as placeholders, come last, and a tie keeps the order by branch.
- No answer comes before its post. If that would happen, because the post has no time or a later one, the post moves up to just before the oldest reply below it in that thread. A platform that sorts by time may undo this, so give such a post that reply's time when you import it.
- The comments, their order, which replies each has, the summary and both CSV files are the same in either order.

**Promotion.** Below each post, the answer whose branch has the most visible posts carries the conversation on, and a tie goes to the first. Each other answer starts a side conversation. One with at least five visible posts (`--promote-at`) becomes a comment, after the comment that it was taken from. If it starts with a removed post, that post's main answer is promoted instead, provided that its own branch is that large.

**Removed posts.** A deleted or hidden post becomes the placeholder `[removed]` if a visible post is somewhere below it, and is omitted otherwise. A parent that isn't in the export, other than `0`, becomes a top-level placeholder.

**Notes.** A promoted branch gets a note. So does a reply, unless it's right below its parent, or it and the post above it are both direct replies to their comment. A note is a line of Markdown:

    > Branched from [Ann](/d/tea#post-1): “Green tea turns bitter if the water is boiling. Try 80 degrees.”
    > In reply to [a removed post](/d/tea#post-6)

With `--markup html` it's a line of HTML. In its name, link and quote, `&`, `<`, `>` and `"` are written as character references, and nothing else is escaped. The parts in `context` never are.

    <blockquote><p>In reply to <a href="/d/tea#post-3">Bo</a>: “Tea &amp; cake”</p></blockquote>

If the author's name is empty, or has only white space, control characters, invisible ones and the blank Braille pattern U+2800, the link has the words `an unnamed author`. The `author` of the post, and the one in a note's `context`, stay as the export gave them.

## Quotes
A quote is up to 120 characters, and 4,800 bytes, from the start of the post, without its Markdown, BBCode or HTML block quotes. Without `--markup`, they're spelled as they were typed. A paragraph of HTML that begins with `>` or `&gt;` is a block quote. Whatever their case, accents and punctuation, a quote stops before:
- four words in a row from a removed post in the same discussion, or all of a shorter one;
- a link or a mail address from such a post;
- a number that shares five digits in a row with one in such a post, however either is grouped;
- eight words in a row from a removed post in any discussion;
- the first quotation mark, double or single, or `<q>`, if the quoted post answered a removed one, or the export lacks the text of any removed post in its discussion.

If that leaves no words, the note has just the author and the link.

**Links and mail addresses** count wherever they stand in a removed post: in Markdown, HTML or BBCode, or right after a label. A link begins with a scheme and `://`, with `www.`, or with a word, a dot and two letters, as `bit.ly/abc` does. It's the same link whatever its scheme, `www.`, query and anchor.

**Numbers.** Digits with only spaces, hyphens, dots, slashes, round brackets or Markdown's marks between them are one number.

**Markup** doesn't hide a repeat. In either post, HTML and BBCode tags, comments and the addresses and labels of Markdown's links don't break a run of words, Markdown's marks between two letters don't split a word, emphasis doesn't split an address, and a character reference counts as the character that it stands for, a quotation mark included.

**What can't be recognized,** and so may be quoted:
- a paraphrase, a translation or a misspelling;
- a copy of a post whose text the export lacks, if it's unmarked, or in quotation marks in another discussion;
- fewer than four words in a row from a longer post, such as a name, the few that follow a block quote of the rest, or words with an emoji or a footnote's number between them;
- without `--markup`, a plain copy of a removed post whose words were parted by a picture, or by struck or hidden words, or that was short but for a list's number;
- a block quote of a post whose text the export lacks, if only a style marks it, or its tags are escaped, and all but the first paragraph of one between two lines of `>>>`;
- a quotation of such a post between `《` and `》`, between `″` marks, or between `<<` and `>>`;
- a link, a mail address or a number from a removed post in another discussion;
- just the host of a link that had a path;
- a link or an address that's disguised, as in `scam dot example`, that's percent-encoded in only one post, or that runs into the next word or an emoji with nothing to show where it ends, as `https://scam.example/🔥` does;
- a number that's spelled out, or regrouped with other marks, such as commas or colons.

**Where a quote loses words that it needn't:**
- A very common removed phrase cuts unrelated quotes. After `+1` is removed, `Use 1 spoon` is quoted as `Use…` in that discussion. In Thai and the other scripts where each letter is a word, a removed greeting can do so in every discussion.
- An attribute with no value in a removed post counts as a word of it, so `<video controls></video>` stops a quote at `controls`.
- A Markdown link whose words begin with "quote", as in `[quote from Twain](…)`, is taken for a block quote, except with `--markup markdown`.
- So is `[quote]` or `[/quote]` inside `<code>`, even with `--markup`.
- In HTML, so is a `&gt;` that begins a line of the source, even in the middle of a paragraph, an item or `<code>`. It runs to the next blank line.
- So is a `>` that begins a line inside a comment, in a removed post or without `--markup`. The few words before it in a removed post then also count as all of a short one.
- A Markdown block quote runs to the next blank line, even past a heading or the next item of a list.
- With `--markup markdown`, a tag or a comment in code inside a block quote can hide the rest of the post. That happens if a list is around the code or the quote, or if earlier inline code ran over two lines.

## Quoting what readers saw
`--markup markdown` or `--markup html` says what the posts are written in. It changes only notes and their quotes. A quote is then what a reader saw, as plain text on one line, and the limits on its length count that text.

| In the post | HTML | Markdown | In the quote |
|-|-|-|-|
| Link | `<a>` | `[words](address)` | its words |
| Picture | `<img>` | `![words](address)` | `[image]` |
| Code block | `<pre>` | between fences | `[code]` |
| Spoiler | `<details>`, or any element whose class contains `spoiler` | `>!words!<` or `&gt;!words!&lt;` | `[spoiler]` |
| Struck out | `<del>`, `<s>`, `<strike>` | `~~words~~` | left out as a block quote is |
| Unseen | a comment, `<script>`, `<style>`, or an element that's hidden | | nothing |

- A label stands for everything inside it, and a label alone is a quote.
- Other tags go, and leave a space if they break the line. Character references are decoded once.
- A code block, a spoiler or anything unseen that's never closed runs to the end of the post.
- In Markdown, the HTML column applies too. The marks of emphasis, headings and lists go, and so does the backslash of an escape. Inline code loses its backticks, and is otherwise as typed. A `>!` or `&gt;!` begins a spoiler, even at the start of a line, and `!<` or `!&lt;` ends it.
- In Markdown, a comparison such as `a<b and n=3` stays as it's typed, and the block quote or spoiler after it is still one.
- In HTML, Markdown's marks are ordinary text, but for the `>` of a block quote. One that begins the post ends at the next `p` or `div` tag.

**Removed text.** The rules that stop a quote apply to the text that's shown, so a link's address or a quotation mark inside a tag doesn't stop it, though a `<q>` does. A label neither repeats a removed word nor breaks a run of them.

A removed post counts both as it was typed, hidden parts and all, and as a reader saw it, by the same rules. A label isn't a word of it. So `Bo is a thief` isn't quoted after `Bo is ![face](a.png) a thief` or `Bo is ~~not~~ a thief` was removed, nor `Bo steals` after `1. Bo steals`.

**Limits.** Any other Markdown stays as it's typed: links and pictures by reference, as in `[words][1]`, their definitions, `<https://…>`, tables, footnotes, check boxes, and other spoilers such as `||words||`. So does a link whose address has brackets more than 32 deep, and so does BBCode, apart from its block quotes. Code that's only indented is read as ordinary text. No style sheet is read, so words that only a class hides are quoted, unless the class contains `spoiler`. Also:
- Other kinds of spoiler are quoted with what they hid: `<spoiler>`, `<tg-spoiler>`, `[words](/spoiler)` and a class such as `blur` with no warning, and `[spoiler]words[/spoiler]` and the Markdown comment `[//]: # (words)` as they're typed.
- So are the words in a closed `<dialog>`, a `<canvas>`, an `<object>`, MathML's `<annotation>`, SVG's `<desc>` and a `<select>`'s other options, and those with `opacity: 0` or `visibility: collapse`.
- In Markdown, backticks make code even inside a block of HTML, so a spoiler's tags between two stray ones are shown as typed, with its words.
- In Markdown, a comparison that's also a well-formed tag within one paragraph, as in `a<b and c>d`, is read as a tag.
- Raised, lowered and styled text is plain text, which can change its sense. `2<sup>10</sup>` is quoted as `210`, and a word that only `text-decoration` strikes out is kept.

## What's proved
The proofs start from the posts that were read, and cover every run that isn't refused. They end at the text of discussions.json, and at the rows of the two CSV files. src/rules.stet states the main rules.

**Posts**
- discussions.json has every discussion. Each has all of its visible posts exactly once, and no post from anywhere else.
- Every post comes after the post that it answered.
- A visible post keeps its id, author, votes and time. Its body is exactly its text, or its note, a blank line and its text.
- A placeholder has only its id, its state and `[removed]`.

**Order of replies.** These two are proved of the step that arranges the posts.
- Either `--reply-order` keeps the same posts under the same comments, and the comments in the same order.
- With `time`, a comment's replies go oldest first, those with no time go last, and a tie keeps the order by branch. The one exception is that a reply may move up to stay above a reply in its own branch. It then passes only replies whose turn comes after that one's.

**Notes**
- A promoted post has a note, with a link to the post that it answered.
- Any other visible answer has a note too, unless it's right below the post that it answered, or it and the reply above it are both direct replies to their comment.
- A note has the link and the author of the post that was answered. If that post was removed, the note has no author and no quote.
- The link's words are the author's name, or `an unnamed author` if that was found to be blank, or `a removed post` if the post was removed.
- A note has nothing else but its quote, fixed words and fixed markup.
- In a Markdown note, each of ``\ ` * _ ~ [ ] < > & | $ @`` in the name and the quote gets a backslash.
- In an HTML note, each of `& < > "` in the name, the link and the quote becomes a character reference, so none of the three can begin a tag or end the link's address.

**Quotes.** A post's *own words* are its text without its block quotes, and with `--markup`, just what a reader saw of that.
- A quote is the beginning of the own words of the post that its note names. It has at most 120 characters and 4,800 bytes of them, and an ellipsis if it's cut.
- It ends before the first repeat of removed text that was found. In a post where quotation marks stop a quote, it also ends before the first one that was found.
- If a post's own words fit, and nothing was found to stop the quote, the quote has all of them, provided that there's at least one word.

**Finding a post's own words, its repeats and its quotation marks is only tested.** So it's proved that a removed post is never quoted itself, but not that its words stay out of a quote of a visible post that repeats them. Nor is it proved that a quote leaves out spoilers, or keeps all that the author wrote.

**Links and lost parents**
- Every post has a row of links.csv, with its old link. The row has a new link if the post is in discussions.json, and otherwise none.
- Every answer is still a direct reply to its parent, or has a row of lost_parents.csv that names that parent.

**The export**
- No two posts that were read share an id, and no post 0 is made up for a parent that has no line.
- Nothing is saved until the whole migration has succeeded.

## What's checked on every run
No two posts share a new link. If two would, the run is refused.

## What's only tested
- Finding removed words, links, addresses and numbers in a *visible* post that repeats them, leaving out its block quotes, finding its quotation marks, and noticing that the export lacks a post's text or has only a stand-in or an emptied post.
- Reading Markdown and HTML, and so that a quote never shows what a spoiler, a comment or a tag hid, and what a reader saw of a removed post.
- What counts as a word, where a quote that's cut ends, that it doesn't end inside a label, and that it isn't cut sooner than it has to be.
- Reading the export, with each post's state and time, adding its missing parents, which post a refusal names, and that a valid export isn't refused.
- The order by branch, with its votes and times, which branches are promoted, which removed posts are omitted, and that a post gets no note that it doesn't need.
- That a run uses the options that it was given, and that the summary and the CSV files are the same in either order of replies.
- Which names are blank, and so that a link's words can be seen.
- How a link is made from the pattern, putting a note's name and quote on one line, and that no name, quote or id can break its link in Markdown.
- The columns `outcome`, `new_parent` and `reason`, writing the rows as CSV, and the summary.
- Writing the three files, and that the folder is whole or absent after a kill, a power loss, a failing disk or a second run at the same time.

The tests compare the files and the summary of generated exports with a plain model. Those exports have either language or none, either order of replies, several discussions, missing parents, times, unnamed authors, and visible and removed posts that repeat each other. Other tests draw the ways that either post can mark up or punctuate words, links, addresses, numbers and paragraphs, block quotes inside each other, and posts that only look as if they had one. Posts in Markdown and HTML are drawn from nested elements and compared with the table above, and drawn from broken markup around a secret, and from comparisons before a block quote or a spoiler. Removed posts are drawn with pictures, struck words and the like between their words, and from nothing but white space and tags. An export with a drawn stand-in is compared with one that has no text. Scripts run the built program on discussions of 30,000 posts that are very deep, wide or bushy, and on long posts of broken markup, with each `--markup` and without it. The large discussions are also run by time, with many answers that are older than their posts.
