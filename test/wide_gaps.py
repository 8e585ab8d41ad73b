#!/usr/bin/env python3
"""Runs the built program on wide gaps in a document of 200,000 words."""
import json, os, subprocess

from corpora import as_spans, groups, tokens_of

GAP = 'w["the" _{0,99999} "house"]'
SECONDS = 10  # Each search takes well under one, and minutes if it lists every hit of its gap.


def index():
    words = "the cat of the dog ran to the end of a road and sat by the side of my house".split() * 10_000
    tokens = tokens_of(words)
    sizes = {"s": 20, "chapter": 10_000, "book": 100_000}
    spans = {name: as_spans(groups(tokens, size)) for name, size in sizes.items()}
    tokenizations = {"w": tokens, "sent": groups(tokens, 20)}
    with open("corpus", "w") as file:
        json.dump({"name": "d", "text": " ".join(words), "tokens": tokenizations, "spans": spans}, file)
    with open("tables", "w") as file:
        print("# No normalization.", file=file)
    subprocess.run([os.environ["PROGRAM"], "index", "corpus", "--tables", "tables", "--out", "saved"], check=True)


def check(query, count):
    command = [os.environ["PROGRAM"], "search", "saved", query, "--format", "count"]
    found = int(subprocess.run(command, check=True, stdout=subprocess.PIPE, timeout=SECONDS).stdout)
    assert found == count, f"{query} has {found} hits, and not {count}"


def test_gaps_in_sentences():
    check(f'<s> containing "cat" equaling {GAP}', 10_000)
    for sentences in ('(<s> containing "cat")', "(<s> or <s>)", "sent[_]", "w[<s>]"):
        check(f"{sentences} equaling {GAP}", 10_000)
        check(f"{sentences} not equaling {GAP}", 0)
    for relation in ("containing", "strictly containing", "equaling"):
        check(f"sent[(_ {relation} {GAP})]", 10_000)
        check(f"sent[(_ {relation} {GAP})] within <s>", 10_000)
        check(f"sent[(_ not {relation} {GAP})]", 0)


def test_gaps_that_equal_long_spans():
    for spans, count in (("<chapter>", 20), ("<book>", 2), ("(<book> or <s>)", 10_002)):
        check(spans + ' equaling w["the" _{0,99999}]', count)
        check(spans + ' equaling w[_{0,99999} "house"]', count)
        check(spans + ' not equaling w[<s> _{0,99999} "of"]', count)
        check('w["the" _{0,99999}] equaling ' + spans, count)


def test_gaps_in_long_spans():
    for steps, count in (
        ('"the" _{0,99999} "of"', 2),
        ('<s> _{0,99999} "of"', 2),
        ('"the" _{0,99999} "of" "of" _{0,99999}', 0),
        ('"the" _{99999,199999} "of"', 0),
        ('<s> _{99999,199999} "of"', 0),
    ):
        check(f"<book> containing w[{steps}]", count)
        check(f"<book> not strictly containing w[{steps}]", 2 - count)
    check(f"(<book> or <s>) containing {GAP}", 10_002)

    # These 150,000 passages overlap, so there isn't time to go through each one.
    passages = "w[_{0,99999} (_ not followed by w[_])] or w[(w[_] not preceded by w[_]) _{0,49999}]"
    check(f"({passages}) not containing {GAP}", 4 + 19)


index()
test_gaps_in_sentences()
test_gaps_that_equal_long_spans()
test_gaps_in_long_spans()
