# Notes

## Open questions
- **What are the two platforms' formats?** The spec names neither, so the program has its own: JSON Lines in, and JSON and CSV out.
- **What is a substantial branch?** We take it to be a side conversation with at least five visible posts. The largest branch below a post is the conversation itself and not a side one, so a long exchange between two people isn't chopped up.
- **What becomes of a deleted or hidden post?** It stays as an empty placeholder if a visible post is somewhere below it, so that its answers have something to follow and to link to. Otherwise it's left out.
- **What if a visible post repeats a removed one?** The visible post is moved as its author wrote it, but a quote of it leaves those words out. A paraphrase can't be recognized.

## Rules that must always hold
1. Every visible post appears exactly once, with its words unchanged.
2. No post comes before the post that it answered.
3. Text from a deleted or hidden post never resurfaces in an added quote.
4. A promoted branch always links back to where it began.
5. A reply that's separated from what it answers says what it answers, and names the right author.
6. Every visible post has a permanent link of its own, and every parent relationship that was lost is listed.
7. A run writes all of its output or none, and never overwrites anything.
