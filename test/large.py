#!/usr/bin/env python3
"""Runs the built program on large discussions of awkward shapes, and checks the rules on its files."""
import csv
import datetime
import json
import os
import random
import subprocess

COUNT = int(os.environ.get("POSTS", 30_000))  # in each discussion
rng = random.Random(1)

SHAPES = {
    "deep": lambda n: n - 1,
    "wide": lambda n: min(n - 1, 1),  # Nearly every post answers post 1, which is very long.
    "comb": lambda n: (n - 1) // 2 * 2,
    "bushy": lambda n: rng.randrange(n),
}


def make_discussion(name, parent_of):
    posts = []
    for n in range(COUNT):
        is_visible = n < 2 or rng.random() < 0.9
        word = "public" if is_visible else "secret"
        own = " ".join(f"{word}{rng.randrange(9999)}" for _ in range(100_000 if n == 1 else 20))
        post = {
            "discussion": name,
            "id": f"{name}{n}",
            "state": "visible" if is_visible else rng.choice(["deleted", "hidden"]),
            "author": f"author{n}",
            "votes": rng.randrange(9),
            "text": own,
        }
        if rng.random() < 0.9:  # The clock is often wrong, so many answers are older than their posts.
            created = datetime.datetime(2024, 3, 1) + datetime.timedelta(seconds=n + rng.randrange(2000))
            post["created"] = f"{created.isoformat()}Z"
        if n > 0:
            parent = posts[parent_of(n)]
            post["parent"] = parent["id"]
            if parent["state"] != "visible" and is_visible:
                post["text"] = rng.choice(["> {0}\n\n{1}", "{0} {1}", "So {0}"]).format(parent["text"], own)
        posts.append(post)
    return posts


def read_rows(out, name):
    with open(f"{out}/{name}") as file:
        return list(csv.DictReader(file))


posts = [post for name, shape in SHAPES.items() for post in make_discussion(name, shape)]
rng.shuffle(posts)
with open("export.jsonl", "w") as file:
    file.writelines(json.dumps(post) + "\n" for post in posts)

originals = {post["id"]: post for post in posts}


def check(out, options, link_form):
    subprocess.run([os.environ["PROGRAM"], "export.jsonl", out, *options], check=True, timeout=300)

    links = {row["post"]: row["new_link"] for row in read_rows(out, "links.csv")}
    assert links.keys() == originals.keys()

    new_parents = {}
    with open(f"{out}/discussions.json") as file:
        threads = [thread for discussion in json.load(file) for thread in discussion["comments"]]

    for thread in threads:
        comment = thread["comment"]
        for entry in [comment] + thread["replies"]:
            post = originals[entry["id"]]
            parent = post.get("parent")
            assert entry["id"] not in new_parents and links[entry["id"]], entry
            assert parent is None or parent in new_parents, entry
            new_parents[entry["id"]] = None if entry is comment else comment["id"]

            text = post["text"] if post["state"] == "visible" else "[removed]"
            assert entry["body"].endswith(text), entry
            added = entry["body"][: -len(text)]
            assert "secret" not in added, entry
            if entry is comment and parent is not None:
                assert link_form.format(links[parent]) in added, entry

    assert all(post["id"] in new_parents for post in posts if post["state"] == "visible")
    lost = [post["id"] for post in posts if post.get("parent") != new_parents.get(post["id"])]
    assert sorted(row["post"] for row in read_rows(out, "lost_parents.csv")) == sorted(lost)
    return threads


def check_time_order(by_time, by_branch):
    """Takes the replies oldest first, and puts any post that one is waiting for above it."""
    placed = {by_branch["comment"]["id"]}
    expected = []
    for reply in sorted(by_branch["replies"], key=lambda reply: reply.get("created") or "none"):
        post, waiting = reply["id"], []
        while post not in placed:
            placed.add(post)
            waiting.append(post)
            post = originals[post]["parent"]
        expected += reversed(waiting)

    assert by_time["comment"] == by_branch["comment"]
    assert [reply["id"] for reply in by_time["replies"]] == expected


by_branch = check("out", [], "]({})")
check("md", ["--markup", "markdown"], "]({})")
check("html", ["--markup", "html"], '<a href="{}">')

by_time = check("time", ["--reply-order", "time"], "]({})")
assert len(by_time) == len(by_branch)
for pair in zip(by_time, by_branch):
    check_time_order(*pair)

for name in ["links.csv", "lost_parents.csv"]:
    assert read_rows("time", name) == read_rows("out", name)
