#!/usr/bin/env python3
"""Runs the built program on long posts of broken markup, which a careless scan takes hours over."""
import json
import os
import subprocess

SIZE = int(os.environ.get("BYTES", 300_000))  # in each post

PIECES = [
    "<a ", '<a x="', "<a x='\"", "<!--", "</", "<b>", "<p>", "<p>&gt;", "<br>", "[url=", "[/", "](",
    "[a](b.c)", "&", "&#1", "&amp;", "a://", "www.", "a@", "a@b.c ", "a.", "1", "1 ", "<i>&gt;\n",
    "a*", "a* ", "*", "[/quote:", "[/quote ", "][1", "[a][1]",
    "a.bc ", "a.bc@", "/a.bc", "-.ab", "a.bc www.", "\n- 1. ",
    "`", "\\``", "`a\n", "**a", "_a *b* ", "*a b_ ", "~~a ", "~~a~~ ", "[", "![", "[a](", "[a](<", '[a](b "',
    "[a](b (", ">!", ">!a!<b ", "\n#", "\n```", "\n<!--\n-->", "<s>a", "<img>", "<pre>", "<q>", "<?", "- ",
    "\n> ```", "&gt;!", "&gt;!a!&lt;b ", '&gt;!!&lt;a x="', "<a &gt;!", '<a x="&gt;!',
    "a<b c=1\n>", "<a b>!!<", "<? ", "a'b*c.d-e'f ", "a'b-",
    "<!-- > -->", "[a][", "[a][b]", "a[", "[a] [a]: ", '[a] [a]: b "', "[a] [a]: b (", "[/a]",
]
TEXTS = [piece * (SIZE // len(piece)) for piece in PIECES]
for start, end in [("a[", "][b]"), ("a[", "]:"), ("a[", "](b"), ("![", "][b]")]:
    TEXTS.append(start * (SIZE // 6) + end * (SIZE // 6))
TEXTS.append("<a " + " ".join(f"x{n}=1" for n in range(SIZE // 9)) + ">")
TEXTS.append(" ".join("`" * n for n in range(1, int(SIZE**0.5))))

with open("export.jsonl", "w") as file:
    for n, text in enumerate(TEXTS):
        posts = [
            (None, "hidden", f"{text} www.secret.example"),
            (0, "visible", f"Avoid secret.example {text}"),
            (1, "visible", "Thanks."),
            (1, "visible", "Agreed."),
        ]
        for at, (parent, state, words) in enumerate(posts):
            post = {"discussion": n, "id": f"{n}-{at}", "state": state, "author": "A", "text": words}
            if parent is not None:
                post["parent"] = f"{n}-{parent}"
            file.write(json.dumps(post) + "\n")

for out, options in [("out", []), ("md", ["--markup", "markdown"]), ("html", ["--markup", "html"])]:
    subprocess.run([os.environ["PROGRAM"], "export.jsonl", out, *options], check=True, timeout=60)

    with open(f"{out}/discussions.json") as file:
        discussions = json.load(file)

    assert len(discussions) == len(TEXTS)
    for discussion in discussions:
        source = discussion["comments"][0]["replies"][-1]["context"]["source"]
        assert source["quote"] == "Avoid…", (out, discussion["id"], source)
