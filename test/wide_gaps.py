#!/usr/bin/env python3
"""Runs the built program on wide gaps in a document of 200,000 words."""
import json, os, subprocess

GAP = 'w["the" _{0,99999} "house"]'
SECONDS = 10  # Each search takes well under one, and minutes if it lists every hit of its gap.


def index():
    words = "the cat of the dog ran to the end of a road and sat by the side of my house".split() * 10_000
    tokens, at = [], 0
    for word in words:
        tokens.append((at, at + len(word)))
        at += len(word) + 1

    def groups(size):
        return [(tokens[i][0], tokens[i + size - 1][1]) for i in range(0, len(tokens), size)]

    sizes = {"s": 20, "chapter": 10_000, "book": 100_000}
    spans = {name: [{"start": start, "end": end} for start, end in groups(size)] for name, size in sizes.items()}
    with open("corpus", "w") as file:
        json.dump({"name": "d", "text": " ".join(words), "tokens": {"w": tokens, "sent": groups(20)}, "spans": spans}, file)
    with open("tables", "w") as file:
        print("# No normalization.", file=file)
    subprocess.run([os.environ["PROGRAM"], "index", "corpus", "--tables", "tables", "--out", "saved"], check=True)


def check(query, count):
    command = [os.environ["PROGRAM"], "search", "saved", query, "--format", "count"]
    found = int(subprocess.run(command, check=True, stdout=subprocess.PIPE, timeout=SECONDS).stdout)
    assert found == count, f"{query} has {found} hits, and not {count}"


def test_gaps_in_sentences():
    check(f'<s> containing "cat" equaling {GAP}', 10_000)
    for sentences in ('(<s> containing "cat")', "(<s> or <s>)", "sent[_]", "w[<s>]"):
        check(f"{sentences} equaling {GAP}", 10_000)
        check(f"{sentences} not equaling {GAP}", 0)
    for relation in ("containing", "strictly containing", "equaling"):
        check(f"sent[(_ {relation} {GAP})]", 10_000)
        check(f"sent[(_ {relation} {GAP})] within <s>", 10_000)
        check(f"sent[(_ not {relation} {GAP})]", 0)


index()
test_gaps_in_sentences()
