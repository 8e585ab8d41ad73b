# Reviews

## 2027-01-06, at e2d1f0a
One bug, of time and memory. I saw no wrong hit, offset or context, no panic and no lost data.

### Bug: a wide gap that a span holds can still take minutes and gigabytes
README.md says that a gap may be as wide as you like if a span has to hold it, and that this goes for a gap inside a step. This makes one document of 200,000 words, with 20 to a sentence:

```python
import json
words = "the cat of the dog ran to the end of a road and sat by the side of my house".split() * 10_000
w, at = [], 0
for word in words:
    w.append((at, at + len(word)))
    at += len(word) + 1
sent = [(w[i][0], w[i + 19][1]) for i in range(0, len(w), 20)]
s = [{"start": start, "end": end} for start, end in sent]
print(json.dumps({"name": "d", "text": " ".join(words), "tokens": {"w": w, "sent": sent}, "spans": {"s": s}}))
```

Index it with examples/latin.txt, and search with `--format count`. GAP stands for `w["the" _{0,99999} "house"]`. Each query has 10,000 hits, and only needs the hits of GAP that lie in one sentence, so each should take well under a second.

| Query | What the program did |
|-|-|
| `<s> containing "cat" equaling GAP` | 0.1 s, 17 MB |
| `(<s> containing "cat") equaling GAP` | **50 s, 4.8 GB** |
| `(<s> or <s>) equaling GAP` | **51 s, 4.8 GB** |
| `sent[_] equaling GAP` | **51 s, 4.8 GB** |
| `w[<s>] equaling GAP` | **stopped by me at 51 s and 5 GB** |
| `sent[_] containing GAP within <s>` | 0.1 s, 17 MB |
| `sent[(_ containing GAP)] within <s>` | **51 s, 4.8 GB** |

The first two differ only in parentheses that change nothing, and the last two ask the same thing as each other. Those that finished gave the right count. On a million random words in one document, `(<s> containing "café") equaling w["the" _{0,99999} "of"]` took **235 s and 11.5 GB** for 45 hits, and 0.4 s without the parentheses.

### For the owner to decide
- **One long token pads every row of the table.** With `--context-in`, the left column is as wide as the longest context of any hit. I made one of 500,000 words 100,000 letters long, as pasted data might be. The table of 100,000 hits for `w["the"]` was then 10 GB of output, and took 8.4 s and 9.8 GB of memory, against 9 MB and 0.2 s in characters. With 2,000 letters it was 207 MB. The ticket asks for both the same layout and about the same time. JSON isn't padded.
- **A wide gap that no span holds can use up the memory,** as README.md warns, even beside a word that occurs once. On the million words, `w["RARE"] followed by w[_{0,99999} "of"]` and `w[w["the" _{0,99999}] "RARE"]` each passed 5 GB in 4 s, where I stopped them. `w["the" _{0,99999} "RARE"]` takes 0.3 s.
- **Two slips in a table still lose an entry without a word,** as the written rules allow: a decomposition that's two fields late, as in `00E9;;;0;;;;0065 0301`, and two entries that make just fifteen fields, as in `0301;;;230;;00E9;;;0;;0065 0301;;;;`. `"café"` then misses the decomposed spelling.
- **A line can lose its last letter's accent.** If the last token is the `cafe` of a decomposed "café", then `w["cafe"] --context-in w` has nothing after the hit, so the line reads "un cafe". The ticket does ask for an empty side there.
- **`--out` replaces any file that isn't one of this run's inputs,** such as another corpus.
- **The table leaves out the direction marks** of Hebrew and Arabic text, such as U+200F, where README.md only says that it replaces control characters.

### What I tried
- 18,000 random queries of every form, on 600 corpora, against my own full scan in Python, with all of Unicode's tables and context in characters and in tokens. Every line agreed.
- The largest counts and contexts, nesting to and past the limit, odd names, and mistyped queries and options.
- Documents and tables with a BOM, CRs, repeated keys, bad offsets, control characters, or a line cut short.
- An index that was cut short, piped into a search, written through a link or over its input, or replaced by two writers during searches. `--context-in` on an index in an earlier layout. 4,000 files with one byte changed and the checksum made to fit.
- About 50 queries on a million words, for time and memory. 88,000 hits took about as long in tokens as in characters.
- I reached the library only through the command.

## 2027-01-06, a second look, at fbd2e63
Two more bugs: one of time and memory, and a small one in using the library. The bug above is still open. I saw no wrong hit, offset or context, and no panic.

### Bug: a wide gap in a long span takes minutes and gigabytes, for a few hits
README.md says that a gap may be as wide as you like if a span has to hold it, and sets no limit on the span's length. These queries have the forms that the first review found fast. Only the spans are longer. Use its script, with this in place of the last three lines:

```python
def spans(n): return [{"start": w[i][0], "end": w[i + n - 1][1]} for i in range(0, len(w), n)]
layers = {"s": spans(20), "chapter": spans(10_000), "book": spans(100_000)}
print(json.dumps({"name": "d", "text": " ".join(words), "tokens": {"w": w}, "spans": layers}))
```

Index it with examples/latin.txt, and search with `--format count`. Each query should take seconds at most, since one match settles a span, and a span that's equaled fixes both ends.

| Query | Right count | What the program did |
|-|-|-|
| `<s> containing w["the" _{0,99999} "of"]` | 10,000 | 0.1 s, 15 MB |
| `<book> containing w["the" _{0,10} "of"]` | 2 | 0.1 s, 15 MB |
| `<book> containing w["the" _{0,99999} "of"]` | 2 | **106 s, 9 GB** |
| `<chapter> equaling w["the" _{0,99999}]` | 20 | **12 s, 6 GB** |
| `<book> equaling w["the" _{0,99999}]` | 2 | **stopped by me at 22 s and 11 GB** |
| `w["the" _{0,99999}] equaling <book>` | 2 | **48 s**, 15 MB |

Those that finished gave the right count. On a million random words in ten books, the third query took 106 s and 3.5 GB for 10 hits.

### Bug: copying the library as README.md says breaks the project's checks
README.md says "Copy src/concordance into your project. It uses no files or other ports." So a project should still pass afterward. I ran `stet new DIR tool`, whose tests passed, and copied that folder into its src/. Then `stet check` and `stet test` both failed, though nothing imported the library yet:

```
src/concordance/samples.tests:6:31: error: unknown-module: Can't read `examples/latin.txt`.
```

With a caller of the library, `stet prove` failed there too, and `stet build` worked. The tests passed once I had also copied examples/latin.txt, which README.md doesn't ask for.

### For the owner to decide
- **Empty input replaces a good index, with exit 0 and no word.** `index <(zcat missing.gz) …` left an index with no documents. With empty tables, the index no longer normalizes: on examples/corpus.jsonl, `"café"` found 1 hit and not 2. A failed download or pipe gives such input.
- **A long list of choices is slow if each has a span as a step, or `followed by`.** On five million words, 500 choices of the form `w["the"] followed by w["WORD"]`, joined by `or`, took 64 s, and 500 of `w[<name> "WORD"]` took 36 s. The same places were found in under 2 s by 500 of `w["the" "WORD"]`, and by one `w[<name> "A"|"B"|…]`. A script that turns a word list into a query could well write the slow form.
- **A slip in the name of Hangul's line turns Korean off without a word,** as the written rules allow. With `<Hangul Syllable,First>`, with that name in small letters, or with only the `Last` line, `"한"` misses the decomposed spelling.

### What I tried
- The library, from a caller in another project: tables from Maps, queries that the parser can't make (no choices, no words, text as a step, 100,000 deep), extreme offsets, empty hits, and adding to an index that was read back or had just refused a document.
- Layers named like keywords or `_`, treebank labels such as `#` and `PRP$`, about 50 odd or mistyped queries, and odd options.
- Tables of hits with joiners, line separators, escapes and wide letters. Documents with values of the wrong type or shape, and more slips in normalization tables.
- Saving over an input through a hard link or standard input, to a folder, and past a limit on file size, which kept the old index.
- An index of 2.3 GB, 200,000 documents with layers of their own, a million nested or coinciding spans, one letter with two million marks, five million Korean words, and printing five million hits. Each search took under 7 s.
- About 50 more queries on up to five million words, for time and memory. I didn't repeat the comparison with a full scan, or check what README.md calls proved.
