# concord

concord searches texts that have been annotated, and shows each hit with the text around it. Such a list is called a concordance. It's a library, with a small command that drives it.

Linguists often split one text into *tokens*, which are roughly words, in several competing ways. Each way is a *tokenization*. They also mark the text with layers of *spans*, such as names, phrases and sentences. One query can combine any of these, even where they disagree about where a word ends. A word is found however its accents are encoded, as far as your Unicode tables say, and every hit has exact offsets into the untouched original.

## Getting started
Run `stet build`, which writes the command to tmp/main. Then index a corpus, with the tables that say how its accents are encoded. The sample has two short documents, with the tokenizations `spaces` and `fine`, and the span layers `name`, `phrase` and `sentence`.

```console
$ tmp/main index examples/corpus.jsonl --tables examples/latin.txt --out tmp/sample.index
```

The index holds the texts and the tables, so a search needs no other file. This one finds the token "café" inside a noun phrase, and shows 12 characters on each side.

```console
$ tmp/main search tmp/sample.index 'fine["café"] within <phrase NP>' --context 12
news    19..24   York-based   [café] doesn't clo
letter  12..18  We met at a   [café] in Huế. The
```

Each row has a document's name, the hit's offsets in bytes, and the hit in brackets. The two cafés are encoded differently, so one hit is five bytes long and the other six. The next search finds the tokens that run over the edge of a name.

```console
$ tmp/main search tmp/sample.index 'spaces[_] overlapping <name> not within <name>' --context 12
news     8..18      The New   [York-based] café doesn'
letter  22..30  t a café in   [Huế.] The cafeter
```

## Indexing
`index` takes one or more corpus files. It refuses a run with a corpus file that has no document, or with tables that are empty or only blank lines. For no normalization, give tables with just a `#` comment.

`--out` replaces an empty file or an index, even a damaged one or another version's. If it leads to any other ordinary file, the run is refused.

A corpus file has one JSON document on each line, and each document needs a name of its own. **Offsets count UTF-8 bytes** of the decoded `text`, from 0, and exclude the end.

```json
{"name": "d", "text": "don't go", "tokens": {"spaces": [[0,5],[6,8]], "fine": [[0,2],[2,5],[6,8]]}, "spans": {"phrase": [{"start": 0, "end": 8, "label": "VP"}]}}
```

Tokens and spans may come in any order. The tokens of one tokenization can't overlap, so a reading such as French "du" as "de" and "le" belongs in a span layer. Spans may nest, cross or coincide, and needn't follow any tokenization.

## Queries
In this table, A and B stand for any query.

| Query | Finds |
|-|-|
| `fine["do" "n't"]` | consecutive tokens of the tokenization `fine`, with whatever lies between them |
| `fine["a"\|"the" _]` | one of several words, and then any token |
| `fine["a"? _{0,3} "b"{2}]` | a step that's optional, or repeated. Every length that fits is a hit |
| `fine[<phrase NP> "of" <phrase NP>]` | a span as a step |
| `spaces[fine["based"] "café"]` | a sequence as a step, in the same tokenization or another |
| `fine["in" (_ within <name PLACE>)]` | conditions on one step of a sequence |
| `fine[("it" or <phrase NP> not containing <name>) "rose"]` | a step that's one of several, each with any conditions. A count goes outside the parentheses |
| `<phrase>`, `<phrase NP\|VP>` | the spans of a layer, or those with one of these labels |
| `"afé do"` | any passage with this text, whatever the tokens are |
| `A within B`, `A containing B` | the hits of A that lie in, or hold, one hit of B. Equal passages count, unless you write `strictly within` or `strictly containing` |
| `A overlapping B`, `A equaling B` | the hits of A that share a byte with a hit of B, or have the same offsets |
| `A followed by fine[…]`, `A preceded by fine[…]` | the hits of A that a hit of the sequence comes next after, or that come next after one. Only a sequence may follow `by`, without parentheses |
| `A not within B` | the hits of A with no such B. `not` goes with any relation |
| `A or B` | the hits of either |

Conditions bind tighter than `or`, and all apply to the first operand, so write `A within (B containing C)` to put one on B. Strings have JSON's escapes, and a name or a label may be quoted too. Hits are ordered by document, start and end. A query that names a layer which no document has is refused, even in an optional step.

In a tokenization, B **comes next after** A just when they're in one document, B starts at or after A's end, and no byte between them is in a token. Neither has to start or end where a token does.

Each step of a sequence takes one of its own hits, and so does each repeat, and that hit has to come next after the one before. The sequence's hit runs from the start of the first to the end of the last, and is never widened to whole tokens. Where spans nest or cross, every choice counts. A quoted word that stands as a step is one whole token of the nearest sequence around it, and after a relation it's free text. A document with no token in a sequence's tokenization has no hit for it.

```console
$ tmp/main search tmp/sample.index 'fine[("It" or <phrase NP>) <phrase VP>]' --context 0
news   0..38    [The New York-based café doesn't close]
news  40..52    [Zoë runs it]
$ tmp/main search tmp/sample.index '<name> preceded by fine["The"|"in"] not followed by fine["."]' --context 4
news  4..12  The   [New York]-bas
```

## Output
A search prints a table, unless you give `--format json` for one line of JSON for each hit, or `--format count` for just their number.

```console
$ tmp/main search tmp/sample.index '"café in"' --context 2 --format json
{"document":"letter","start":12,"end":21,"before":"a ","passage":"café in","after":" H"}
```

JSON keeps the text exactly. The table replaces control characters, and leaves out direction marks, such as U+200F.

The exit code is 1 for input that's wrong, and 2 for a wrong option or a file that can't be read or written. Finding no hits isn't an error.

## Context
`--context N` shows N characters on each side of a hit, and N is 30 unless you give it. With `--context-in NAME` it counts the tokens of that tokenization instead, and N is 5 unless you give it. The query needn't use that tokenization, and the hits are the same either way.

```console
$ tmp/main search tmp/sample.index 'fine["café"]' --context-in spaces --context 2
news    19..24  New York-based   [café] doesn't close.
letter  12..18            at a   [café] in Huế.
$ tmp/main search tmp/sample.index '"ork"' --context-in spaces --context 1
news  9..12  Y  [ork]-based
```

A token of the hit's document is *before* the hit if it starts before the hit starts, and *after* it if it ends after the hit ends. So where a hit stops partway through a token, the rest of that token counts as one. Each side runs just far enough to take in its nearest N tokens, or all that it has, with whatever lies between them. It's empty if it has none, or if N is 0. If the outermost token stops partway through a character, as by parting a mark from its letter, the context takes in the rest of that character too.

A name that no document has as a tokenization is refused, even with no hits or with `--format count`.

The table's left column is as wide as the longest context of any hit. So with `--context-in`, one very long token pads every row, which can make gigabytes of output. JSON isn't padded.

## Normalization
Words, labels and text match if they're the same once characters are decomposed and marks are ordered. Case matters, and nothing is recomposed. The tables are yours: give Unicode's UnicodeData.txt for NFD, or a few lines in its layout, such as `00E9;;;0;;0065 0301` and `0301;;;230;;`. Only the code point, the category, the combining class and the decomposition count, and a decomposition with a tag, such as `<compat>`, is ignored.

So that a slip isn't ignored, a line is refused, with its number, if:
- its third field is neither empty nor one capital and one small letter, or
- its fifth is neither empty nor one to three letters, or
- it has a seventh that's neither empty nor one digit, or
- its name ends with `, First>` or `, Last>`, and it gives a class other than 0, a decomposition, or the category `Mn`, `Mc` or `Me` (give each such code point its own line), or
- it's Hangul's `First` or `Last` line, and its code point isn't AC00 or D7A3 respectively.

Letters and digits there are ASCII. **A full decomposition may have 32 code points at most.** Tables with a longer one are refused, by the library's `Tables.new` as well, even if no text uses it. So are tables in which a decomposition leads back to itself.

**Some slips pass without a word,** and searches then miss a spelling. Check your tables for:
- a decomposition that's two fields late, as in `00E9;;;0;;;;0065 0301`
- two entries on one line that make just fifteen fields, as in `0301;;;230;;00E9;;;0;;0065 0301;;;;`
- a misspelled name on Hangul's `First` line, such as `<Hangul Syllable,First>`
- Hangul's `Last` line without its `First`.

A *mark* is a code point whose combining class in your tables isn't 0, and only marks are reordered. A *character* is a code point of the original with those that continue it. A code point continues a character just when the first part of its full decomposition (itself, if it has none):
- is a mark, or
- has the category `Mn`, `Mc` or `Me`, as the vowel sign in `093F;;Mc;0;;` does, or
- is a Korean vowel (U+1161 to U+1175) or final consonant (U+11A8 to U+11C2), and the tables have the `<Hangul Syllable, First>` line.

These are the characters that `--context` counts. **A text match that starts or ends partway through a character isn't a hit,** so `"cafe"` finds neither spelling of "café", `"क"` isn't found in "किताब", and `"하"` is found in neither spelling of "한국".

## Speed and memory
Everything is held in memory, including the hits of each part of a query. Five million words in two tokenizations took 5 s and 0.9 GB to index. A typical search took 1.3 s on four cores (2.2 s of processor time), mostly to load and check the 200 MB file. Finding two names in one sentence took 1.5 s more than that.

### Long lists of choices
Hundreds of choices joined by `or` are slow if each has a span as a step, or `followed by`. One step with the words joined by `|` is quick. On five million words, 500 choices such as `fine[<name> "A"] or fine[<name> "B"]` took 36 s, and `fine[<name> "A"|"B"]` with the same 500 words took under 2 s.

### Wide gaps
Say that GAP is a sequence with a wide gap, such as `fine["a" _{0,99999} "b"]` or `fine[<name> _{0,99999} <name>]`. Between common words it can have billions of hits. These forms don't list them all:

| Query | What it costs |
|-|-|
| `A containing GAP`, also with `not` or `strictly` | finding A, and about one walk through each of its hits, however long |
| `A equaling GAP`, `A not equaling GAP`, `GAP equaling A` | the same, if A is cheap to list |
| `sent[(_ containing GAP)]`, `sent[(_ equaling GAP)]`, also with `not` or `strictly` | about one walk through each token of the step |
| `GAP within A` | finding A, and listing GAP's hits inside it. That's quick for sentences, and slow for books |

Text and spans are cheap to list, and so are short sequences without counts, such as `sent[_]` or `fine[<s>]`, with any conditions or `or`. The search guesses this from how common the words and spans are. If A seems to have more than about three hits for each token of the corpus, the right side of `equaling` is listed first, so put the side with fewer hits there. On 200,000 words, the first three forms took about 0.1 s and 25 MB, for sentences or for books.

A search isn't refused for having many hits, so these can still take minutes and gigabytes:
- a wide gap anywhere else, such as after `by` or `overlapping`, before `not equaling`, or on both sides of `equaling`
- in long spans, a wide gap inside a step, as in `<book> containing fine[GAP]`, or with a condition, as in `<book> containing (GAP containing "c")` or `sent[_] equaling (GAP within <book>)`
- in long spans, a step that has to be repeated thousands of times and isn't a word or `_`
- thousands of long hits of A that overlap, or a long one with thousands of others inside it, if the hits of GAP that they need are long too.

## The library
Copy src/concordance into your project. It uses no files or other ports, and its tests and proofs need nothing outside that folder.

```stet
import ./concordance/documents { Document }
import ./concordance/index { Index }
import ./concordance/queries
import ./concordance/unicode_data

test "the library example in README.md runs as shown" {
  var corpus = Index.new(unicode_data.parse("00E9;;;0;;0065 0301\n0301;;;230;;"))
  tokens = Map<Text, List<(Int, Int)>>.of_pairs([("words", [(0, 2), (3, 8)])])
  corpus.add(Document { name: "menu", text: "un caf\u{e9}", tokens })

  hits = corpus.search(queries.parse(`words["cafe\u0301"]`))
  line = corpus.line(hits[0], 20)
  expect (line.start, line.end, line.before, line.passage) == (3, 8, "un ", "caf\u{e9}")

  words = corpus.context_in("words")
  expect words.line(hits[0], 5).before == "un "
}
```

`context_in` goes through a tokenization once, so keep its result for all your hits. Its `line` then finds one hit's tokens by binary search.

`index_file` turns an index into bytes and back, and `Tables.new` takes tables as Maps, with a Set of the code points that continue a character whatever their class. Unlike the command, the library accepts empty tables and an index with no documents. Reading a file checks every token, span and inverted list against the texts, on all cores.

The index has an inverted list for each word and label. A sequence of tokens is looked for near its rarest word, and any other is followed from its rarer end, without trying each way to divide a passage. Relations use binary search, and free text is scanned in a normalized copy, which is made again when a file is read.

To read the code, start with [index.stet](src/concordance/index.stet). [plans.stet](src/concordance/plans.stet) decides which side of a condition is found first, and [finding.stet](src/concordance/finding.stet) carries that out. To check a change, run `stet prove --thorough` and then `stet test --thorough --scripts`.

## What's proved
The compiler proves these rules for every input. They hold for any tables, and for an index that was read from a file as well as one that was just built.

- **A search finds just what a full scan would.** [meaning.stet](src/concordance/meaning.stet) says when a passage matches a query, from the texts and the positions of the tokens and spans. The hits are exactly those passages, in order and each once. A search is refused just when it names a layer that no document has.
- **Offsets are right.** Every hit cuts whole code points from one document. If you searched for some text, or for one word, the passage at those offsets is what you asked for, once both are normalized.
- **Relations go by position,** and never hold between two documents. That includes what comes next.
- **What comes next skips no token or part of one.** Whatever lies between the steps of a sequence's hit is outside every token of that tokenization.
- **Normalization** replaces each code point with its full decomposition, as `Tables.new` was given it, and then moves each mark back past those of a higher class. Decomposing a code point, or swapping neighboring marks of different classes, doesn't change the outcome. Ordering loses nothing, moves no letter, and keeps the order of the marks in one class.
- **No full decomposition is over 32 code points** in tables that `Tables.new` accepts. An index that was saved before that limit may have longer ones.
- **A text hit never starts or ends inside a character,** though a hit for a token or a span may. A code point continues a character just when its first part is a mark, or is in the Set that `Tables.new` was given. Filling that Set from the categories and the Hangul line is only tested.
- **A line** has its own document's name, and the text between the hit's offsets. Its context is the text right beside that. Counted in characters, it's as long as was asked unless the document ends first.
- **Context never stops inside a character.** But a side with no context stops where the hit does, so if a token or a span leaves out its last letter's accent, the line may too.
- **With context in tokens,** a line has the whole of each of the nearest N tokens on each side, or of all that its document has there. A side goes no further than those tokens and whole characters need, so it's empty if it has none. A tokenization's name is refused just when no document has it.
- **A document is accepted** just when its name is new, its tokens and spans each cut a passage from its text, and no two tokens of one tokenization overlap. The index then gains its text untouched, its tokens and its spans, and all the earlier ones stay. A document that's refused changes nothing.
- **An index from a file is accepted,** once it's decoded, just when its parts agree. The documents' names differ, and their texts lie end to end. Each token and span is in one text. The tokens are in order, in one run for each text, and listed under just their own words. That doesn't catch a forgery: a file that was altered to keep all this true, with a checksum to fit, is read as the index that it now describes. Its labels are taken on trust, so a search of it can miss hits.

The proofs start from a query, document, table or index file that's already been parsed, and end at a `Line`, before it's printed. They're about the calls that return, and don't limit time or memory.

## What's only tested
These are tried on examples and on random inputs, and aren't proved.

- **The proofs' definitions are the right ones.** Searches and lines are compared with a separate full scan, on random corpora and queries, with Unicode's data and with made-up tables. Normalization is compared with Python's NFD for every character that decomposes and every mark.
- **Hindi, Tamil and Korean** have the same hits and context, whether they're composed or decomposed.
- **Queries, tables and JSON are parsed rightly.** That includes that a word among choices is one token, what may follow `by`, which lines of a table are refused, and which reason a refusal gives.
- **`Tables.new`** refuses circular decompositions, accepts those within the limit, and needs little memory to refuse one that's over it.
- **A wide gap takes little time and memory** in the forms that are called quick above, and little memory beside a rare word at one end of the sequence. A passage with billions of divisions is found at once.
- **An index reads back as it was saved.** Files in the earlier layouts are still read and answer as they did, and the checksum catches damage.
- **A new project passes its check with a copy of the library.** slow/copied_library.sh, which has to be run by hand, tries its tests and proofs too.
- **The command does what this page says.** The tests cover what it prints, including the same hits however the context is counted, its exit codes, which files it will replace, and that it refuses empty input. A crash while saving leaves the old index or the new one.

## What's checked at run time
Some indexes, slices and sums of offsets keep a guard, so a bug there would stop the program and not give a wrong hit. `Index.line` and `TokenContext.line` stop in the same way if they're given offsets that are reversed, outside the document or inside a code point, which those from the index's own `search` never are.
