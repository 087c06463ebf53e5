# Notes

## Open questions
None.

## Rules that must always hold
1. Every visible post appears exactly once, with its words unchanged.
2. No post comes before the post that it answered.
3. Text from a deleted or hidden post never resurfaces in an added quote, whichever of the ways in README.md either post is marked up. README.md's list of what can't be recognized is the limit that the owner accepts.
4. A promoted branch always links back to where it began.
5. A reply that's separated from what it answers says what it answers, and names the right author.
6. Every visible post has a permanent link of its own, and every parent relationship that was lost is listed.
7. A run writes all of its output or none, and never overwrites anything.
8. A post that repeats nothing removed, and has no block quote or quotation mark, is quoted as it's written, or with `--markup` as a reader saw it, up to the limit on a quote's length. README.md lists the known exceptions.
9. A stand-in gives the same output as no text at all, unless that would break rule 3.
10. Every note has a link that a reader can see and click, and never calls a visible post a removed one, unless that's its author's name.
11. With `--markup`, a quote never shows what a spoiler, a comment or a tag kept from the reader, within README.md's limits.
12. No name, quote or id can add markup to a note, or break its link.
13. `--reply-order` never moves a post to another comment, and never changes a link.

## Other rules
- A visible post that repeats a removed one is moved as its author wrote it, so any quote that its author made is still there. Only an added quote of it leaves those words out.
- Two posts with the same votes and time keep the order of the export. A post with no time comes after those that have one.
- With `--reply-order time`, a comment stays above its replies whatever its own time. A placeholder has no time, even if the export gave its post one. Times are compared to the nanosecond.
- With `--reply-order time`, a reply whose answer is older, or that has no time when an answer has one, moves up to just before the oldest reply below it in the same thread, for rule 2. The others stay oldest first.
- A time is written in UTC, whatever its offset in the export.
- An id can't be empty, `.` or `..`. The ids `7` and `"7"` are the same.
- Blank lines in the export are skipped. Half of a surrogate pair in a string becomes `U+FFFD`.
- A stand-in is read as a browser shows it, so `&nbsp;` is white space, `&#91;` is a bracket, and a comment or a tag inside the brackets is skipped too. With BBCode or Markdown around it, it's real text.
- A link or a description inside the tags around a stand-in is removed text, since a moderator may overwrite only a link's words.
- In an emptied post, an invisible character is white space, and a comment or `<grin>` is a tag. `<https://a.example>`, `<bo@a.example>` and a tag that never ends are real text.
- An author who is named `a removed post` is shown like any other. A note on that post still has its quote, and its `context` has the author.
- A placeholder never gets a note. Its `state` tells the importer whether it was `deleted`, `hidden` or `missing`, but its body doesn't. The answer right below it has no note either, so with `--reply-order time` both may seem to carry on an unrelated reply.
- A chain of replies looks the same as a flat thread, since neither has notes. Only lost_parents.csv tells them apart.
- Many short answers to a removed post aren't promoted, however many there are, since a placeholder has no link back.
- Where a block quote is left out of the middle of a quote, or a quote is cut short, it has an ellipsis.
- A single quotation mark right after a letter or a digit is an apostrophe. Anywhere else it begins a quotation, even in `'90s`.
- Without `--markup`, a quote of HTML or BBCode shows its tags as typed, so a reader sees `<p>Hello</p>`, or only `<a…` if the post begins with a long tag. It also shows what a spoiler or an HTML comment hid.
- What's left of any markup in a quote, and any in an author's name, is escaped in the note, so it's shown as it was typed.
- A name's direction marks go into a note as they are. An unclosed U+202E may make a platform show the rest of that note backwards.
- An apostrophe, a hyphen, a dot or a mark of Markdown inside a word is read both as a break and as nothing. So `dont` repeats `don't`, `we'll` repeats `well`, and `Bos a low life` repeats `Bo's a low-life`. A word that drops one of those drops those before it in this order too: apostrophes, Markdown's marks, dots, hyphens. In a run of eight words from another discussion, all eight have to drop the same ones.
- An emoji counts as a word, and so does each character of Chinese, Japanese, Thai, Lao, Khmer and Burmese.
- Words that a removed post quoted count as its text too, so the visible post that they came from may get a shorter quote, or none.
- A removed post is shorter than four words if it's so without its block quotes. For that, a `>!` in any spelling is read both as a block quote and as its author's spoiler, with or without `--markup`, and even on the line right below a block quote.
- Words in brackets, such as `[sic]` or `<grin>`, are a tag only if the name is a common one, the post closes it, or it has a setting.
- The address, label or definition of a Markdown link and an HTML comment don't break a run of words, any more than a tag does. `[words][label]` counts as a link even if the label isn't defined, unless it looks like `a[i][j]` or either part is BBCode that the post closes.
- What a removed post says inside a tag is its text: an `alt` or a `title`, a comment or a spoiler's label. Without `--markup` a quote prints its tags, so it stops before one that has removed text anywhere after its name, or a double quotation mark if one would stop it outside a tag.
- A link without its scheme and `www.` is a repeat only if it has no spaces, so "a tea shop" doesn't repeat `www.tea.shop`.
- A `*`, `_`, `~` or backtick inside a removed address is also read as nothing, unless it's the post's only one.
- A file's name such as `tea.png` counts as a link, unless it's in a path.
- Between digits, a line break counts as a space, and any dash as a hyphen.
- A piece of a removed post that has no spaces is a repeat by itself if it has five digits, or looks like a handle with a dot in it. So `123, 456` repeats `123-456`, and `Bo Lee` repeats `@bo.lee`.
- A `<div>` is a paragraph too, and a block quote may also begin after `<br>` or another tag that breaks the line. It runs to the next `p` or `div` tag. One that begins a line outside a paragraph is Markdown's, and runs to the next blank line. A `>` that begins `<code>`, `<pre>`, `<li>` or a table's cell isn't a quote's mark.
- A `>` after a list's bullet or number, asterisks, underscores or invisible characters still begins a block quote, and so do `\>` and `＞`. After anything else it's a sign, as in `100 > 99` and `->`.
- A quote's tags are named `quote` or `blockquote`, in either kind of bracket. A quote in tags that lacks one of them reaches that end of the post. No such tag ends a block quote that began with `>`.
- With `--markup`, HTML is read as a browser reads it, so `<grin>` is a tag, and one that never ends hides the rest of the post.
- In Markdown, a `<` is only a sign unless it begins a comment, or a whole tag that isn't a comparison.
  1. A tag is whole if it has a name, or is a declaration such as `<?x?>`, and ends with a `>`. A `>!` after a space is a spoiler's mark, and ends no tag.
  2. It looks like a comparison if it runs past its paragraph, takes the `>` of a spoiler, or has a word that can't be an attribute. A `>!` counts as a spoiler's if the tag has more than a name and a `!<` comes later, or if it has both a word and a setting, as `<b and n=3>!` does.
  3. An opening tag is a tag all the same if the post closes it, it ends with `/>`, it's a spoiler or a picture, or it has no attributes or begins with a common one such as `href=`. For that it needs a setting or only well-formed attribute names, and both if it runs past its paragraph.
- An element is hidden if it has `hidden`, or its own style has `display: none` or `visibility: hidden`. So is what's inside `<template>`, `<title>`, `<noscript>`, `<noembed>`, `<noframes>`, `<iframe>`, `<audio>` and `<video>`.
- A class contains `spoiler` in either case of letters. That makes a spoiler even of a `<blockquote>`, a `<pre>`, an `<img>` or a hidden element.
- A spoiler, a code block, or a struck or hidden element ends only at its own closing tag or mark. Spoilers nest, and the `!<` in `<b>Wow!</b>` closes none.
- In Markdown, either mark of a spoiler may be spelled with a reference, as `&gt;!` or `!&lt;`, whichever way the other is. No other reference, such as `&#62;`, makes a mark.
- In Markdown, a tag that's spelled with references beside a spoiler's mark is read the way that hides more, for rule 11. The `!&lt;` in `Wow!&lt;/b&gt;` ends no spoiler, but the `&gt;!` in `&lt;b&gt;!` or `&lt;https://a.example&gt;!` begins one.
- With `--markup`, what a reader saw of a removed post counts with its block quotes and without, and with its spoilers, code and struck words and without. So a removed `![cat](a.png) Nice` stops a quote at `nice` in its discussion.
- With `--markup html`, a block quote that begins the post with `>` runs to the end if no `p` or `div` tag follows, so that post has no quote.
- A struck element that's never closed runs to the end of the post, but a `~~` with no partner in its paragraph stays as typed.
- With `--markup`, a block quote's marks and tags don't count inside a code block, Markdown's inline code, a spoiler, a comment or a tag.
- In Markdown, a number and a dot begin a list in the middle of a paragraph only if the number is 1, or the post has had a list. A line across the page leaves nothing.
- Ids are percent-encoded in links. A `--link` pattern that would give two posts the same address is refused.
- The CSV files are for programs. An id or an old link that begins with `=` is written as it is, and a spreadsheet would run it.
- The output folder can't be `.` or a symbolic link, and the folder that it's in has to exist.
