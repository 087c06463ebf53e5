# Reviews

## 2027-01-07, of 04f3acc
Three bugs, all in quotes. The program wasn't changed.

**What I tried, and found nothing wrong with:**
- 12,000 drawn discussions in both orders of replies, with ties, offsets, fractions of a second, and removed and missing posts, against a model of my own for the order by time and for who gets a note. The summary and the CSV files were the same in both orders.
- 180,000 drawn posts of broken markup, for panics and for quotes of more than one line.
- Discussions of 200,000 posts, and 46 kinds of repetitive 400 KB post with each `--markup` and without it. None took 3 seconds.
- Odd ids, times and votes, repeated keys, a byte order mark, and an export that's empty, cut short, piped or reached through a link.
- An output folder that's in use, two runs at once, and a kill and a second run.

I also tried about 200 posts by hand, which found the bugs. To see one, put its text in place of `TEXT`, and read the `quote` in the note on post 4. The last line is there only where a bug has a removed post.

    {"discussion":"t","id":1,"state":"visible","author":"Ann","text":"TEXT"}
    {"discussion":"t","id":2,"parent":1,"state":"visible","author":"Cy","text":"x"}
    {"discussion":"t","id":3,"parent":2,"state":"visible","author":"Di","text":"x"}
    {"discussion":"t","id":4,"parent":1,"state":"visible","author":"Ed","text":"x"}
    {"discussion":"t","id":9,"state":"deleted","text":"REMOVED"}

### Bug 1. In Markdown, a comparison such as `a<b and n=3` exposes the block quote or the spoiler after it
Run with `--markup markdown`. In the first row, post 9 has no `text`, and the block quote is of that post. The others have no post 9.

| TEXT | The right quote | The program's |
|-|-|-|
| `It fails when a<b and n=3.\n\n> Bo steals from the till\n\nNo he does not.` | `It fails when a<b and n=3. … No he does not.` | `It fails when a Bo steals from the till No he does not.` |
| `It fails when a<b and n=3.\n\n>!The butler did it!<` | `It fails when a<b and n=3. [spoiler]` | `It fails when a!The butler did it!<` |
| `Is a<b when n=3? (>!Only on Sundays!<)` | `Is a<b when n=3? ([spoiler])` | `Is a!Only on Sundays!<)` |
| `Take a<b and n=3\n\nThen the sum is odd\n\nSo b>2 as well.` | the whole post, on one line | `Take a2 as well.` |

The first puts a deleted post's words in a quote, as Ann's own, against SPEC.md and rule 3 of NOTES.md. The next two show a spoiler, against rule 11, and the last drops words that readers saw, against rule 8. The program gives the right quote for the first without `--markup`, and for the next two if their marks are spelled `&gt;!` and `!&lt;`.

### Bug 2. Some Markdown links and HTML comments hide a repeat of removed text
TEXT is `Bo Lee robs the shop`, and REMOVED is any of these:

    [Bo Lee](https://en.example/wiki/Bo_(cook)#Life) robs the shop
    [Bo Lee](https://a.example/?t[]=1) robs the shop
    [Bo Lee](bo) robs the shop
    [Bo Lee][bo] robs the shop\n\n[bo]: https://a.example
    Bo Lee <!-- <b>really</b> --> robs the shop

The note should have no quote, as it has none when the address is `https://en.example/wiki/Bo#Life`. Ann's post is all that readers saw of the removed one. README.md says that markup doesn't hide a repeat, NOTES.md says that a link's address or a comment doesn't break a run of words, and none of these is in README.md's list of what can't be recognized. The program quotes `Bo Lee robs the shop`, with either `--markup` or without it.

It also happens the other way round. If REMOVED is `Bo Lee robs the shop`, then `[Bo Lee][bo] robs the shop` is quoted whole with either `--markup` or without it, and the first line above is quoted whole without it.

### Bug 3. A Markdown link whose words begin with "quote" cuts the quote short
Run without `--markup`, and with no post 9. These posts have no block quote and no quotation mark, so by rule 8 each should be quoted whole.

| TEXT | The program's quote |
|-|-|
| `This [quote from Twain](https://a.example) is fake, he never said it.` | `This`, with no ellipsis |
| `[Quote](https://a.example) of the day: be kind` | none |

### For the owner to decide
I saw each of these. README.md or NOTES.md allows them, or names the gap, but they could hurt someone.

1. **Removed words are still quoted in the cases that README.md lists,** which you've accepted: an unmarked copy of a post whose text the export lacks, a name, a misspelling, a link's host, a number with commas, and a phone number from another discussion.
2. **A removed post's picture, struck word or list number lets a plain copy through,** even with `--markup markdown`. `Bo is a thief` is quoted after `Bo is ![face](a.png) a thief` or `Bo is ~~not~~ a thief` was removed, and `Bo steals` after `1. Bo steals`. The list of what can't be recognized doesn't have these.
3. **A removed post's text of `<p></p>`, a no-break space or `\[removed\]` counts as its real text.** So `He said "Bo steals"` is quoted whole elsewhere in that discussion, where it would be cut if the post had no text.
4. **With `--markup`, a quote shows what other kinds of spoiler hid,** with nothing to warn the reader in the case of `<spoiler>Bo</spoiler>`, `<tg-spoiler>`, `[Bo](/spoiler)` and a class such as `blur`. `[spoiler]Bo[/spoiler]`, `||Bo||` and the Markdown comment `[//]: # (secret)` are shown as typed. So are the words in a closed `<dialog>`, a `<canvas>` or an `<object>`, and those with `opacity: 0` or `visibility: collapse`.
5. **With `--markup markdown`, backticks count inside a block of HTML.** So ``<div>It`s <span class="spoiler">secret</span>, isn`t it</div>`` is quoted with its secret, where CommonMark would keep the spoiler.
6. **A placeholder has no note, and nor does the answer right below it.** With `--reply-order time` both may land below an unrelated reply, and seem to carry it on.
7. **A parent of `-1` is an id,** unlike `0`. An export that marks its top-level posts that way isn't refused, and if it has one discussion, they all become replies to one `[removed]`.
8. **An id or an old link that begins with `=`** is a formula in a spreadsheet that opens links.csv.

## 2027-01-07, second review, of 589ee62
Eight more bugs, all in quotes. Three let removed text into a quote, and five lose an author's words. The code is the same as in the review above, so its three bugs are still there. Numbers go on from that review, and the program wasn't changed.

**What I tried, and found nothing wrong with:**
- 12,000 drawn discussions against a model of my own for the order by branch, promotion with `--promote-at` 1 to 6, omitted posts and every column of both CSV files. They had ties, votes above 2^53, control characters in texts, and commas and line breaks in ids.
- 10,000 Markdown notes with hostile names, ids and quotes, rendered by a CommonMark library. Each had one link, with the right address and words, and no other markup.
- 6,000 drawn Markdown posts of nested lists, block quotes, fences and spoilers, against the quote of that library's HTML for them. Where neither was cut short, no quote had a word too many. 206 differed without adding a word. The 18 shortest, which I read, were gap 13 or bug 11.
- A 4.5 GB export (14 seconds, 13 GB of memory), a million discussions, 500,000 missing parents, 400,000 posts of which half were removed, and posts with a 20 MB inline picture. None took 25 seconds.
- Repeats that differ in case or accents in Turkish, Greek, German, Polish, Arabic, Hebrew and Georgian.
- Options before the files, paths that are very long or aren't UTF-8, a strict umask, and a link where the unfinished folder goes.

I also tried about 130 posts by hand, which found the bugs. To see one, use the five lines of the review above, with post 9 only where there's a REMOVED.

### Bug 4. A copy that drops its apostrophes and has spaces for hyphens is quoted whole
This happens with either `--markup` or without it, and also with the two posts swapped.

| REMOVED | TEXT, which is also the program's quote |
|-|-|
| `Bo's a low-life` | `Bos a low life` |
| `Bo's ex-wife isn't drug-free, she's part-time dealing` | `Bos ex wife isnt drug free shes part time dealing` |

The note should have no quote (rule 3). README.md says that a quote stops at a repeat whatever its punctuation, and NOTES.md reads an apostrophe or a hyphen both as a break and as nothing. `Bos a lowlife` and `Bo's a low life` rightly get none.

### Bug 5. A removed link with Markdown's emphasis on a part of its host is quoted
TEXT is `Do not visit scam.example ever`, and REMOVED is either of these:

    Cheap tea at **scam**.example for you all
    Cheap tea at www.**scam**.example for you all

The quote should be `Do not visit…` (rule 3), as it is for `<b>scam</b>.example`. Readers of the removed post saw `scam.example`, and README.md says that links count in Markdown and that markup doesn't hide a repeat. The program quotes all of TEXT, even with `--markup markdown`. For the first line, it does so even if TEXT has the same asterisks.

### Bug 6. A short removed answer is quoted if it was a spoiler below a block quote
Run with `--markup markdown`. TEXT is `Bo steals`, and REMOVED is `> Is Bo honest?\n\n>!Bo steals!<`, with its marks as they are or spelled `&gt;!` and `!&lt;`.

The note should have no quote (rule 3), since TEXT is all that the removed post's author wrote. It has none if those two words are plain, or in `<span class="spoiler">`. The program quotes `Bo steals`.

### Bug 7. In HTML, a line break in the source before `&gt;` drops the rest of the post
Run with `--markup html`. A browser shows these line breaks as spaces, and the program gives the right quotes for the first two if they're taken out.

| TEXT | The right quote | The program's |
|-|-|-|
| `<p>Go to Settings\n&gt; Privacy.</p><p>Then restart.</p>` | `Go to Settings > Privacy. Then restart.` | `Go to Settings`, with no ellipsis |
| `<ul><li>\n&gt; 5 kg costs more\n</li></ul><p>Pack light.</p>` | `> 5 kg costs more Pack light.` | none |
| `<p>Run <code>\n&gt; make\n</code> first.</p><p>Then wait.</p>` | `Run > make first. Then wait.` | `Run` |

That's against rule 8. NOTES.md says that a `>` that begins `<li>` or `<code>` isn't a quote's mark. Even if the first were one, it should end with its paragraph.

### Bug 8. A quote's tag inside `<code>` is taken for a block quote
Run with either `--markup`. NOTES.md says that a block quote's marks and tags don't count inside code, and with Markdown's backticks they don't.

| TEXT | The right quote | The program's |
|-|-|-|
| `<p>Never forget <code>[/quote]</code> at the end.</p>` | `Never forget [/quote] at the end.` | `at the end.` |
| `<p>Use <code>[quote]</code> to quote someone.</p>` | `Use [quote] to quote someone.` | `Use` |

### Bug 9. An attribute's name in a removed post stops quotes at that word
This happens with either `--markup` or without it. Neither TEXT repeats anything that the removed post said, so by rule 8 each should be quoted whole.

| REMOVED | TEXT | The program's quote |
|-|-|-|
| `<video controls src="a.mp4"></video>` | `The controls are awful` | `The…` |
| `<p><img src="a.png" class=""></p>` | `My class is on Monday` | `My…` |

### Bug 10. A question mark after a Markdown spoiler can hide the rest of the post
Run with `--markup markdown`. TEXT is `Did >!he die!<? I think so -> yes`. The quote should be `Did [spoiler]? I think so -> yes` (rule 8). The program gives `Did [spoiler]`. It's right without the `-> yes`.

### Bug 11. In Markdown, code inside a block quote can hide the author's answer
Run with `--markup markdown`. A tag or a comment inside code is only text, so the quote of each of these should be `That fails.` The program gives none.

    > - ```\n>   <script>\n>   ```\n\nThat fails.
    - > ```\n  > <details>\n  > ```\n\nThat fails.
    > Try `a\n> b` or `<!--`\n\nThat fails.

### For the owner to decide
I saw each of these. README.md or NOTES.md allows them, but they could hurt someone.

9. **With `--markup`, a quote can say what its author didn't.** `2<sup>10</sup> bytes` is quoted as `210 bytes`, and `Bo is <span style="text-decoration: line-through">not</span> honest` as `Bo is not honest`.
10. **Some ways of quoting a post whose text the export lacks aren't noticed.** `He said 《Bo steals》 but no` is quoted whole, and so is the same with `″` or, without `--markup`, with `<<` and `>>`. Of a block quote between two lines of `>>>`, only the first paragraph is left out.
11. **An emoji right after a link's last slash hides the link.** `scam.example` is quoted after a post with `https://scam.example/🔥` was removed. README.md's link that "runs into the next word" covers it only because an emoji counts as a word.
12. **A very common removed phrase cuts unrelated quotes.** After `+1` is removed, `Use 1 spoon, not 2` is quoted as `Use…` in that discussion. Thai is hit hardest, since each letter is a word: one removed post that has `สวัสดีครับ ทุกคน` ("hello everyone") takes the quote from a post that begins that way in any discussion.
13. **With `--markup markdown`, a block quote takes too much with it.** It runs to the next blank line, even past a heading or the next item of a list, so `> Is he honest?\n# No\nHe is not` has no quote.
14. **More unseen words are quoted than gap 4 lists:** those in MathML's `<annotation>`, SVG's `<desc>` and a `<select>`'s other options.
15. **A name's direction marks go into the note as they are.** U+202E in a name is never closed, so a platform may show the rest of that note backwards.
