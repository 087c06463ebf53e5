# Notes

## Open questions
- **What are the two platforms' formats?** The spec names neither, so the program has its own: JSON Lines in, and JSON and CSV out.
- **What is a substantial branch?** We take it to be a side conversation with at least five visible posts. The largest branch below a post is the conversation itself and not a side one, so a long exchange between two people isn't chopped up.
- **What becomes of a deleted or hidden post?** It stays as an empty placeholder if a visible post is somewhere below it, so that its answers have something to follow and to link to. Otherwise it's left out.
- **What if a visible post repeats a removed one?** The visible post is moved as its author wrote it, so any quote that its author made is still there. An added quote of it leaves those words out, by the tests that README.md lists. A paraphrase can't be recognized, and nor can an unmarked copy of a post whose text isn't in the export.
- **Is a direct reply ever separated from its comment?** We say that it is when a deeper reply is right above it, since it would seem to answer that one. So a thread that was already flat gets no notes.

## Rules that must always hold
1. Every visible post appears exactly once, with its words unchanged.
2. No post comes before the post that it answered.
3. Text from a deleted or hidden post never resurfaces in an added quote.
4. A promoted branch always links back to where it began.
5. A reply that's separated from what it answers says what it answers, and names the right author.
6. Every visible post has a permanent link of its own, and every parent relationship that was lost is listed.
7. A run writes all of its output or none, and never overwrites anything.

## Other rules
- Two posts with the same votes and time keep the order of the export. A post with no time comes after those that have one.
- A time is written in UTC, whatever its offset in the export.
- A visible post's author can't be blank, and an id can't be empty, `.` or `..`. The ids `7` and `"7"` are the same.
- Blank lines in the export are skipped.
- A placeholder never gets a note. Its `state` tells the importer whether it was `deleted`, `hidden` or `missing`, but its body doesn't.
- Where a block quote is left out of the middle of a quote, or a quote is cut short, it has an ellipsis.
- Markdown in a quote or an author's name is escaped, so it's shown as it was typed.
- An emoji counts as a word, and so does each character of Chinese, Japanese, Thai, Lao, Khmer and Burmese.
- Words that a removed post quoted count as its text too, so the visible post that they came from may get a shorter quote, or none.
- Ids are percent-encoded in links. A `--link` pattern that would give two posts the same address is refused.
- The CSV files are for programs, so their cells aren't guarded against a spreadsheet's formulas.
