#!/usr/bin/env python3
"""Runs the built program on a large corpus, with tables for all of Unicode.

Python's own NFD says what's right. The optional argument is the number of words.
"""
import json, os, random, subprocess, sys, time, unicodedata

from corpora import as_spans, groups, tokens_of

WORD_COUNT = int(sys.argv[1]) if len(sys.argv) > 1 else 500_000
LONG_SIZE = WORD_COUNT // 2  # Half the words are a single document, and the rest are many short ones.
rng = random.Random(1)
every_char = [chr(code) for code in range(0x110000) if not 0xD800 <= code <= 0xDFFF]
marks = [c for c in every_char if unicodedata.combining(c)]
composed = [c for c in every_char if unicodedata.normalize("NFD", c) != c]


def nfd(text):
    return unicodedata.normalize("NFD", text)


def run(*arguments):
    started = time.monotonic()
    output = subprocess.run([os.environ["PROGRAM"], *arguments], check=True, stdout=subprocess.PIPE)
    print(f"{time.monotonic() - started:6.2f} s  {ascii(arguments[:3])[:100]}")
    return output.stdout


def write_tables():
    with open("tables", "w") as file:
        print("AC00;<Hangul Syllable, First>;Lo;0;L;", file=file)
        for c in every_char:
            name, category = unicodedata.name(c, ""), unicodedata.category(c)
            if category not in ("Cn", "Co") and not name.startswith("HANGUL SYLLABLE"):
                values = [unicodedata.combining(c), unicodedata.bidirectional(c), unicodedata.decomposition(c)]
                values += [unicodedata.decimal(c, ""), unicodedata.digit(c, "")]
                print(f"{ord(c):04X}", name, category, *values, ";N;;;;;", sep=";", file=file)


def document(name, words):
    """Joins the words with spaces. Each ten make a sentence, and `pairs` takes them two at a time."""
    tokens = tokens_of(words)
    return {
        "name": name,
        "text": " ".join(words),
        "tokens": {"words": tokens, "pairs": groups(tokens, 2)},
        "spans": {"sentence": as_spans(groups(tokens, 10))},
    }


def index(corpus):
    with open("corpus", "w") as file:
        for name, words in corpus.items():
            print(json.dumps(document(name, words)), file=file)
    run("index", "corpus", "--tables", "tables", "--out", "saved")


def check(corpus, query, length, is_hit):
    """Expects the runs of `length` words for which is_hit(position, normalized words) is true."""
    expected = []
    for name, words in corpus.items():
        tokens = tokens_of(words)
        forms = [nfd(word) for word in words]
        for at in range(len(words) - length + 1):
            if is_hit(at, forms[at : at + length]):
                passage = " ".join(words[at : at + length])
                expected.append((name, tokens[at][0], tokens[at + length - 1][1], passage))

    hits = map(json.loads, run("search", "saved", query, "--format", "json").splitlines())
    found = [(hit["document"], hit["start"], hit["end"], hit["passage"]) for hit in hits]
    assert expected and found == expected, f"wrong hits for {query}"


def check_word_context(corpus, word):
    """Expects each hit for the word to have the five words on each side, or all that there are."""
    expected = [
        (name, " ".join([*words[max(at - 5, 0) : at], ""]), " ".join(["", *words[at + 1 : at + 6]]))
        for name, words in corpus.items()
        for at in range(len(words))
        if words[at] == word
    ]
    output = run("search", "saved", f'words["{word}"]', "--context-in", "words", "--format", "json")
    found = [(hit["document"], hit["before"], hit["after"]) for hit in map(json.loads, output.splitlines())]
    assert expected and found == expected, f"wrong context for {word}"


def test_every_decomposition():
    words = ["x" + c + "".join(rng.choices(marks, k=rng.randrange(4))) for c in composed + marks]
    corpus = {"unicode": words}
    index(corpus)
    for at in range(0, len(words), 2000):  # One argument can't hold them all.
        wanted = {nfd(word) for word in words[at : at + 2000]}
        choices = "|".join(json.dumps(word, ensure_ascii=False) for word in sorted(wanted))
        check(corpus, f"words[{choices}]", 1, lambda _, forms: forms[0] in wanted)


def test_every_spelling():
    """Every code point that decomposes, and every mark or sign, is one character however it's spelled."""
    signs = [c for c in every_char if unicodedata.category(c).startswith("M")]
    characters = ["x" + c if unicodedata.category(c).startswith("M") else c for c in composed + signs]
    spellings = {"composed": characters, "decomposed": [nfd(c) for c in characters]}
    index({name: ["|".join(["", *spelled, ""])] for name, spelled in spellings.items()})

    hits = map(json.loads, run("search", "saved", '"|"', "--context", "1", "--format", "json").splitlines())
    found = [(hit["document"], hit["before"], hit["after"]) for hit in hits]
    expected = [
        (name, before, after)
        for name, spelled in spellings.items()
        for before, after in zip(["", *spelled], [*spelled, ""])
    ]
    assert found == expected, "a character was cut in two"


def large_corpus():
    letters = "etaoinshrdlu" * 3 + "\u00e9\u1ec7\u00f1"
    vocabulary = ["THE", "CAF\u00c9", "CAFE\u0301", "CAFE"]
    vocabulary += ["".join(rng.choices(letters, k=rng.randint(2, 9))) for _ in range(50_000)]
    words = rng.choices(vocabulary, [1 / (rank + 1) for rank in range(len(vocabulary))], k=WORD_COUNT)
    corpus = {"long": words[:LONG_SIZE]}
    corpus.update((f"short {at}", words[at : at + 25]) for at in range(LONG_SIZE, WORD_COUNT, 25))
    return corpus


def test_words_and_relations(corpus):
    cafe = "CAFE\u0301"
    check(corpus, '"CAF\\u00c9"', 1, lambda _, forms: forms == [cafe])
    check(corpus, '"CAFE"', 1, lambda _, forms: forms == ["CAFE"])
    check(
        corpus,
        'words["THE" _ "CAF\\u00c9"] within <sentence>',
        3,
        lambda at, forms: forms[0] == "THE" and forms[2] == cafe and at % 10 < 8,
    )
    check(
        corpus,
        'words["THE" _] not within pairs[_]',
        2,
        lambda at, forms: forms[0] == "THE" and at % 2 == 1,
    )
    count = run("search", "saved", "words[_] within pairs[_] within <sentence>", "--format", "count")
    assert int(count) == WORD_COUNT


def test_phrases_and_neighbors(corpus):
    check(corpus, 'words[<sentence> "THE"]', 11, lambda at, forms: at % 10 == 0 and forms[10] == "THE")
    check(
        corpus,
        'words["THE"] preceded by pairs[_] not preceded by words[<sentence>]',
        1,
        lambda at, forms: forms == ["THE"] and at % 2 == 0 and at % 10 > 0,
    )


def test_wide_gaps_in_sentences():
    # The gap could span the long document, but only has to be followed to the end of a sentence.
    narrow, wide = (f'words["THE" _{{0,{gap}}} "CAFE"] within <sentence>' for gap in (8, WORD_COUNT))
    assert run("search", "saved", wide) == run("search", "saved", narrow) != b""

    # The same goes for a gap between phrases, or inside a step, and for one that has to be crossed.
    expected = run("search", "saved", narrow)
    gap = f"_{{0,{WORD_COUNT}}}"
    for steps in (f'words["THE"] {gap} words["CAFE"]', f'("none" or words["THE" {gap} "CAFE"])'):
        assert run("search", "saved", f"words[{steps}] within <sentence>") == expected
    assert run("search", "saved", f'words[pairs[_] _{{{LONG_SIZE // 2}}} "THE"] within <sentence>') == b""


write_tables()
test_every_decomposition()
test_every_spelling()

# The rest share one large index.
large = large_corpus()
index(large)
test_words_and_relations(large)
test_phrases_and_neighbors(large)
check_word_context(large, "THE")
test_wide_gaps_in_sentences()
