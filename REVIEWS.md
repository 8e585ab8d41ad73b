# Reviews

## 2027-01-06, at e2d1f0a
One bug, of time and memory. I saw no wrong hit, offset or context, no panic and no lost data.

### Bug: a wide gap that a span holds can still take minutes and gigabytes
README.md says that a gap may be as wide as you like if a span has to hold it, and that this goes for a gap inside a step. This makes one document of 200,000 words, with 20 to a sentence:

```python
import json
words = "the cat of the dog ran to the end of a road and sat by the side of my house".split() * 10_000
w, at = [], 0
for word in words:
    w.append((at, at + len(word)))
    at += len(word) + 1
sent = [(w[i][0], w[i + 19][1]) for i in range(0, len(w), 20)]
s = [{"start": start, "end": end} for start, end in sent]
print(json.dumps({"name": "d", "text": " ".join(words), "tokens": {"w": w, "sent": sent}, "spans": {"s": s}}))
```

Index it with examples/latin.txt, and search with `--format count`. GAP stands for `w["the" _{0,99999} "house"]`. Each query has 10,000 hits, and only needs the hits of GAP that lie in one sentence, so each should take well under a second.

| Query | What the program did |
|-|-|
| `<s> containing "cat" equaling GAP` | 0.1 s, 17 MB |
| `(<s> containing "cat") equaling GAP` | **50 s, 4.8 GB** |
| `(<s> or <s>) equaling GAP` | **51 s, 4.8 GB** |
| `sent[_] equaling GAP` | **51 s, 4.8 GB** |
| `w[<s>] equaling GAP` | **stopped by me at 51 s and 5 GB** |
| `sent[_] containing GAP within <s>` | 0.1 s, 17 MB |
| `sent[(_ containing GAP)] within <s>` | **51 s, 4.8 GB** |

The first two differ only in parentheses that change nothing, and the last two ask the same thing as each other. Those that finished gave the right count. On a million random words in one document, `(<s> containing "café") equaling w["the" _{0,99999} "of"]` took **235 s and 11.5 GB** for 45 hits, and 0.4 s without the parentheses.

### For the owner to decide
- **One long token pads every row of the table.** With `--context-in`, the left column is as wide as the longest context of any hit. I made one of 500,000 words 100,000 letters long, as pasted data might be. The table of 100,000 hits for `w["the"]` was then 10 GB of output, and took 8.4 s and 9.8 GB of memory, against 9 MB and 0.2 s in characters. With 2,000 letters it was 207 MB. The ticket asks for both the same layout and about the same time. JSON isn't padded.
- **A wide gap that no span holds can use up the memory,** as README.md warns, even beside a word that occurs once. On the million words, `w["RARE"] followed by w[_{0,99999} "of"]` and `w[w["the" _{0,99999}] "RARE"]` each passed 5 GB in 4 s, where I stopped them. `w["the" _{0,99999} "RARE"]` takes 0.3 s.
- **Two slips in a table still lose an entry without a word,** as the written rules allow: a decomposition that's two fields late, as in `00E9;;;0;;;;0065 0301`, and two entries that make just fifteen fields, as in `0301;;;230;;00E9;;;0;;0065 0301;;;;`. `"café"` then misses the decomposed spelling.
- **A line can lose its last letter's accent.** If the last token is the `cafe` of a decomposed "café", then `w["cafe"] --context-in w` has nothing after the hit, so the line reads "un cafe". The ticket does ask for an empty side there.
- **`--out` replaces any file that isn't one of this run's inputs,** such as another corpus.
- **The table leaves out the direction marks** of Hebrew and Arabic text, such as U+200F, where README.md only says that it replaces control characters.

### What I tried
- 18,000 random queries of every form, on 600 corpora, against my own full scan in Python, with all of Unicode's tables and context in characters and in tokens. Every line agreed.
- The largest counts and contexts, nesting to and past the limit, odd names, and mistyped queries and options.
- Documents and tables with a BOM, CRs, repeated keys, bad offsets, control characters, or a line cut short.
- An index that was cut short, piped into a search, written through a link or over its input, or replaced by two writers during searches. `--context-in` on an index in an earlier layout. 4,000 files with one byte changed and the checksum made to fit.
- About 50 queries on a million words, for time and memory. 88,000 hits took about as long in tokens as in characters.
- I reached the library only through the command.
