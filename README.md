# Deep Threads Made Shallow

`shallow` moves deeply nested discussions into a comment system with one level of replies.
