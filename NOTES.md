# Notes

## Open questions
None.

## Rules that must always hold
1. Every visible post appears exactly once, with its words unchanged.
2. No post comes before the post that it answered.
3. Text from a deleted or hidden post never resurfaces in an added quote, whichever of the ways in README.md either post is marked up. README.md's list of what can't be recognized is the limit that the owner accepts.
4. A promoted branch always links back to where it began.
5. A reply that's separated from what it answers says what it answers, and names the right author.
6. Every visible post has a permanent link of its own, and every parent relationship that was lost is listed.
7. A run writes all of its output or none, and never overwrites anything.
8. A post that repeats nothing removed, and has no block quote or quotation mark, is quoted as it's written, or with `--markup` as a reader saw it, up to the limit on a quote's length. README.md lists the known exceptions.
9. A stand-in gives the same output as no text at all, unless that would break rule 3.
10. Every note has a link that a reader can see and click, and never calls a visible post a removed one, unless that's its author's name.
11. With `--markup`, a quote never shows what a spoiler, a comment or a tag kept from the reader, within README.md's limits.
12. No name, quote or id can add markup to a note, or break its link.
13. `--reply-order` never moves a post to another comment, and never changes a link.

## Other rules
README.md gives the main ones. These are the rest.

### The export and the output
- An id can't be empty, `.` or `..`, and the ids `7` and `"7"` are the same. It's percent-encoded in a link.
- Blank lines in the export are skipped. Half of a surrogate pair in a string becomes `U+FFFD`.
- Times are compared to the nanosecond, and written in UTC whatever their offset in the export.
- The output folder can't be `.` or a symbolic link, and the folder that it's in has to exist.
- The CSV files are for programs. An id or an old link that begins with `=` is written as it is, and a spreadsheet would run it.

### Order, promotion and notes
- Among posts with the same votes, one with no time comes after those that have one. Two with the same time keep the order of the export.
- With `--reply-order time`, a comment stays above its replies whatever its own time.
- A placeholder has no time, even if the export gave its post one. Its `state` says whether it was `deleted`, `hidden` or `missing`, but its body doesn't.
- A placeholder never gets a note, and so has no link back. Many short answers to a removed post therefore aren't promoted, however many there are. The answer right below it has no note either, so with `--reply-order time` both may seem to carry on an unrelated reply.
- A chain of replies looks the same as a flat thread, since neither has notes. Only lost_parents.csv tells them apart.
- A name goes into a note with its direction marks, so an unclosed U+202E may make a platform show the rest of that note backwards. The name `a removed post` is like any other, so a note on that author's post has its quote.

### What a quote shows
- It has an ellipsis where it's cut short, and where a block quote is left out of its middle.
- Without `--markup`, it shows tags as they were typed, so a reader sees `<p>Hello</p>`, or only `<a…` if the post begins with a long tag. It also shows what a spoiler or a comment hid. So it stops before a tag that has removed text anywhere after its name, or a double quotation mark that would stop it outside a tag.
- A single quotation mark right after a letter or a digit is an apostrophe. Anywhere else it begins a quotation, even in `'90s`.

### What counts as removed text
- Words that a removed post quoted are its text too, so the visible post that they came from may get a shorter quote, or none. A visible post that repeats removed text is itself moved unchanged.
- What a removed post says inside a tag is its text: an `alt` or a `title`, a comment or a spoiler's label.
- A removed post is shorter than four words if it's so without its block quotes. For that, a `>!` in any spelling is read both as a block quote and as its author's spoiler, with or without `--markup`, and even on the line right below a block quote.
- With `--markup`, what a reader saw of it counts with its block quotes and without, and with its spoilers, code and struck words and without. So a removed `![cat](a.png) Nice` stops a quote at `nice` in its discussion.
- A stand-in is read as a browser shows it, so `&nbsp;` is white space, `&#91;` is a bracket, and a comment or a tag inside the brackets is skipped. With BBCode or Markdown around it, it's real text.
- In an emptied post, an invisible character is white space, and a comment or `<grin>` is a tag. `<https://a.example>`, `<bo@a.example>` and a tag that never ends are real text.

### What counts as a repeat
- An emoji is a word, and so is each character of Chinese, Japanese, Thai, Lao, Khmer and Burmese.
- An apostrophe, a hyphen, a dot or a mark of Markdown inside a word is read both as a break and as nothing. So `dont` repeats `don't`, `we'll` repeats `well`, and `Bos a low life` repeats `Bo's a low-life`. A word that drops one of those drops those before it in this order too: apostrophes, Markdown's marks, dots, hyphens. In a run of eight words from another discussion, all eight have to drop the same ones.
- Words in brackets, such as `[sic]` or `<grin>`, are a tag only if the name is a common one, the post closes it, or it has a setting.
- `[words][label]` is a link even if the label isn't defined, unless it looks like `a[i][j]` or either part is BBCode that the post closes. A label's definition doesn't break a run of words either.
- A link without its scheme and `www.` is a repeat only if it has no spaces, so "a tea shop" doesn't repeat `www.tea.shop`. A file's name such as `tea.png` counts as a link, unless it's in a path.
- A `*`, `_`, `~` or backtick inside a removed address is also read as nothing, unless it's the post's only one.
- Between digits, a line break counts as a space, and any dash as a hyphen.
- A piece of a removed post that has no spaces is a repeat by itself if it has five digits, or looks like a handle with a dot in it. So `123, 456` repeats `123-456`, and `Bo Lee` repeats `@bo.lee`.

### Block quotes
- A `>` after a list's bullet or number, asterisks, underscores or invisible characters still begins one, and so do `\>` and `＞`. After anything else it's a sign, as in `100 > 99` and `->`, and so is one that begins `<code>`, `<pre>`, `<li>` or a table's cell.
- In HTML, one may begin a `<p>` or a `<div>`, or follow `<br>` or another tag that breaks the line. It runs to the next `p` or `div` tag, or else to the end. One that begins a line outside a paragraph is Markdown's, and runs to the next blank line. With `--markup html` the post begins a paragraph, so a post that begins with `>` and has no such tag has no quote.
- Its tags are named `quote` or `blockquote`, in either kind of bracket. If it lacks one of them, it reaches that end of the post. No such tag ends a block quote that began with `>`.
- With `--markup`, its marks and tags don't count inside a code block, Markdown's inline code, a spoiler, a comment or a tag.

### What a reader saw, with `--markup`
- HTML is read as a browser reads it, so `<grin>` is a tag, and one that never ends hides the rest of the post.
- An element is hidden if it has `hidden`, or its own style has `display: none` or `visibility: hidden`. So is what's inside `<template>`, `<title>`, `<noscript>`, `<noembed>`, `<noframes>`, `<iframe>`, `<audio>` and `<video>`.
- A class contains `spoiler` in either case of letters. That makes a spoiler even of a `<blockquote>`, a `<pre>`, an `<img>` or a hidden element.
- A spoiler, a code block, or a struck or hidden element ends only at its own closing tag or mark, or else at the end of the post. But a `~~` with no partner in its paragraph stays as typed.
- Spoilers nest. In Markdown their two marks may be spelled differently, but no reference other than `&gt;` and `&lt;`, such as `&#62;`, makes a mark. The `!<` in `<b>Wow!</b>` closes none. A tag that's spelled with references is read the way that hides more, for rule 11: the `!&lt;` in `Wow!&lt;/b&gt;` ends no spoiler, but the `&gt;!` in `&lt;b&gt;!` or `&lt;https://a.example&gt;!` begins one.
- In Markdown, a number and a dot begin a list in the middle of a paragraph only if the number is 1, or the post has had a list. A line across the page leaves nothing.
- In Markdown, a `<` is only a sign unless it begins a comment, or a whole tag that isn't a comparison.
  1. A tag is whole if it has a name, or is a declaration such as `<?x?>`, and ends with a `>`. A `>!` after a space is a spoiler's mark, and ends no tag.
  2. It looks like a comparison if it runs past its paragraph, takes the `>` of a spoiler, or has a word that can't be an attribute. A `>!` counts as a spoiler's if the tag has more than a name and a `!<` comes later, or if it has both a word and a setting, as `<b and n=3>!` does.
  3. An opening tag is a tag all the same if the post closes it, it ends with `/>`, it's a spoiler or a picture, or it has no attributes or begins with a common one such as `href=`. For that it needs a setting or only well-formed attribute names, and both if it runs past its paragraph.
