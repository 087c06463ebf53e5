# Reviews

## 2027-01-07, of 04f3acc
Three bugs, all in quotes. The program wasn't changed.

**What I tried, and found nothing wrong with:**
- 12,000 drawn discussions in both orders of replies, with ties, offsets, fractions of a second, and removed and missing posts, against a model of my own for the order by time and for who gets a note. The summary and the CSV files were the same in both orders.
- 180,000 drawn posts of broken markup, for panics and for quotes of more than one line.
- Discussions of 200,000 posts, and 46 kinds of repetitive 400 KB post with each `--markup` and without it. None took 3 seconds.
- Odd ids, times and votes, repeated keys, a byte order mark, and an export that's empty, cut short, piped or reached through a link.
- An output folder that's in use, two runs at once, and a kill and a second run.

I also tried about 200 posts by hand, which found the bugs. To see one, put its text in place of `TEXT`, and read the `quote` in the note on post 4. The last line is there only where a bug has a removed post.

    {"discussion":"t","id":1,"state":"visible","author":"Ann","text":"TEXT"}
    {"discussion":"t","id":2,"parent":1,"state":"visible","author":"Cy","text":"x"}
    {"discussion":"t","id":3,"parent":2,"state":"visible","author":"Di","text":"x"}
    {"discussion":"t","id":4,"parent":1,"state":"visible","author":"Ed","text":"x"}
    {"discussion":"t","id":9,"state":"deleted","text":"REMOVED"}

### Bug 1. In Markdown, a comparison such as `a<b and n=3` exposes the block quote or the spoiler after it
Run with `--markup markdown`. In the first row, post 9 has no `text`, and the block quote is of that post. The others have no post 9.

| TEXT | The right quote | The program's |
|-|-|-|
| `It fails when a<b and n=3.\n\n> Bo steals from the till\n\nNo he does not.` | `It fails when a<b and n=3. … No he does not.` | `It fails when a Bo steals from the till No he does not.` |
| `It fails when a<b and n=3.\n\n>!The butler did it!<` | `It fails when a<b and n=3. [spoiler]` | `It fails when a!The butler did it!<` |
| `Is a<b when n=3? (>!Only on Sundays!<)` | `Is a<b when n=3? ([spoiler])` | `Is a!Only on Sundays!<)` |
| `Take a<b and n=3\n\nThen the sum is odd\n\nSo b>2 as well.` | the whole post, on one line | `Take a2 as well.` |

The first puts a deleted post's words in a quote, as Ann's own, against SPEC.md and rule 3 of NOTES.md. The next two show a spoiler, against rule 11, and the last drops words that readers saw, against rule 8. The program gives the right quote for the first without `--markup`, and for the next two if their marks are spelled `&gt;!` and `!&lt;`.

### Bug 2. Some Markdown links and HTML comments hide a repeat of removed text
TEXT is `Bo Lee robs the shop`, and REMOVED is any of these:

    [Bo Lee](https://en.example/wiki/Bo_(cook)#Life) robs the shop
    [Bo Lee](https://a.example/?t[]=1) robs the shop
    [Bo Lee](bo) robs the shop
    [Bo Lee][bo] robs the shop\n\n[bo]: https://a.example
    Bo Lee <!-- <b>really</b> --> robs the shop

The note should have no quote, as it has none when the address is `https://en.example/wiki/Bo#Life`. Ann's post is all that readers saw of the removed one. README.md says that markup doesn't hide a repeat, NOTES.md says that a link's address or a comment doesn't break a run of words, and none of these is in README.md's list of what can't be recognized. The program quotes `Bo Lee robs the shop`, with either `--markup` or without it.

It also happens the other way round. If REMOVED is `Bo Lee robs the shop`, then `[Bo Lee][bo] robs the shop` is quoted whole with either `--markup` or without it, and the first line above is quoted whole without it.

### Bug 3. A Markdown link whose words begin with "quote" cuts the quote short
Run without `--markup`, and with no post 9. These posts have no block quote and no quotation mark, so by rule 8 each should be quoted whole.

| TEXT | The program's quote |
|-|-|
| `This [quote from Twain](https://a.example) is fake, he never said it.` | `This`, with no ellipsis |
| `[Quote](https://a.example) of the day: be kind` | none |

### For the owner to decide
I saw each of these. README.md or NOTES.md allows them, or names the gap, but they could hurt someone.

1. **Removed words are still quoted in the cases that README.md lists,** which you've accepted: an unmarked copy of a post whose text the export lacks, a name, a misspelling, a link's host, a number with commas, and a phone number from another discussion.
2. **A removed post's picture, struck word or list number lets a plain copy through,** even with `--markup markdown`. `Bo is a thief` is quoted after `Bo is ![face](a.png) a thief` or `Bo is ~~not~~ a thief` was removed, and `Bo steals` after `1. Bo steals`. The list of what can't be recognized doesn't have these.
3. **A removed post's text of `<p></p>`, a no-break space or `\[removed\]` counts as its real text.** So `He said "Bo steals"` is quoted whole elsewhere in that discussion, where it would be cut if the post had no text.
4. **With `--markup`, a quote shows what other kinds of spoiler hid,** with nothing to warn the reader in the case of `<spoiler>Bo</spoiler>`, `<tg-spoiler>`, `[Bo](/spoiler)` and a class such as `blur`. `[spoiler]Bo[/spoiler]`, `||Bo||` and the Markdown comment `[//]: # (secret)` are shown as typed. So are the words in a closed `<dialog>`, a `<canvas>` or an `<object>`, and those with `opacity: 0` or `visibility: collapse`.
5. **With `--markup markdown`, backticks count inside a block of HTML.** So ``<div>It`s <span class="spoiler">secret</span>, isn`t it</div>`` is quoted with its secret, where CommonMark would keep the spoiler.
6. **A placeholder has no note, and nor does the answer right below it.** With `--reply-order time` both may land below an unrelated reply, and seem to carry it on.
7. **A parent of `-1` is an id,** unlike `0`. An export that marks its top-level posts that way isn't refused, and if it has one discussion, they all become replies to one `[removed]`.
8. **An id or an old link that begins with `=`** is a formula in a spreadsheet that opens links.csv.
