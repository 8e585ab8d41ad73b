# concord

A library, with a small command, that searches words and nested annotations across competing tokenizations of a text. Each hit comes in context, with exact offsets into the untouched original.

`stet build` writes the command to tmp/main.

```console
$ tmp/main index examples/corpus.jsonl --tables examples/latin.txt --out tmp/sample.index
$ tmp/main search tmp/sample.index 'fine["café"] within <phrase NP>' --context 12
news    19..24   York-based   [café] doesn't clo
letter  12..18  We met at a   [café] in Huế. The
$ tmp/main search tmp/sample.index 'spaces[_] overlapping <name> not within <name>' --context 12
news     8..18      The New   [York-based] café doesn'
letter  22..30  t a café in   [Huế.] The cafeter
$ tmp/main search tmp/sample.index '"café in"' --context 2 --format json
{"document":"letter","start":12,"end":21,"before":"a ","passage":"café in","after":" H"}
```

The two cafés are encoded differently, so one hit is five bytes long and the other six. `--format json` keeps the text exactly, where the table replaces control characters, and `--format count` only counts. The exit code is 1 for input that's wrong, and 2 for a wrong option or a file that can't be read or written.

## Documents
A file has one JSON document on each line. **Offsets count UTF-8 bytes** of the decoded `text`, from 0, and exclude the end.

```json
{"name": "d", "text": "don't go", "tokens": {"spaces": [[0,5],[6,8]], "fine": [[0,2],[2,5],[6,8]]}, "spans": {"phrase": [{"start": 0, "end": 8, "label": "VP"}]}}
```

Tokens and spans may come in any order. The tokens of one tokenization can't overlap. Spans may nest, cross or coincide, and needn't follow any tokenization.

## Queries
| Query | Finds |
|-|-|
| `fine["do" "n't"]` | consecutive tokens of the tokenization `fine`, with whatever lies between them |
| `fine["a"\|"the" _]` | one of several words, and then any token |
| `fine["a"? _{0,3} "b"{2}]` | a token that's optional, or repeated. Every length that fits is a hit |
| `fine["in" (_ within <name PLACE>)]` | conditions on one token of a sequence |
| `<phrase>`, `<phrase NP\|VP>` | the spans of a layer, or those with one of these labels |
| `"afé do"` | any passage with this text, whatever the tokens are |
| `A within B`, `A containing B` | the hits of A that lie in, or hold, one hit of B. Equal passages count, unless you write `strictly within` or `strictly containing` |
| `A overlapping B`, `A equaling B` | the hits of A that share a byte with a hit of B, or have the same offsets |
| `A not within B` | the hits of A with no such B. `not` goes with any relation |
| `A or B` | the hits of either |

Conditions bind tighter than `or`, and all apply to the first operand, so write `A within (B containing C)` to put one on B. Strings have JSON's escapes, and a name or a label may be quoted too. Hits are ordered by document, start and end.

## Normalization
Words, labels and text match if they're the same once characters are decomposed and marks are ordered. Case matters, and nothing is recomposed. The tables are yours: give Unicode's UnicodeData.txt for NFD, or a few lines in its layout, such as `00E9;;;0;;0065 0301` and `0301;;;230;;`. Only the code point, the combining class and the decomposition count, and a decomposition with a tag, such as `<compat>`, is ignored.

A *character* is a code point of the original with the marks that follow it. **A text match that starts or ends partway through a character isn't a hit,** so `"cafe"` finds neither spelling of "café".

## The library
Copy src/concordance into your project. It uses no files or other ports.

```stet
import ./concordance/documents { Document }
import ./concordance/index { Index }
import ./concordance/queries
import ./concordance/unicode_data

test "the example in README.md" {
  var corpus = Index.new(unicode_data.parse("00E9;;;0;;0065 0301\n0301;;;230;;"))
  tokens = Map<Text, List<(Int, Int)>>.of_pairs([("words", [(0, 2), (3, 8)])])
  corpus.add(Document { name: "menu", text: "un caf\u{e9}", tokens })

  hits = corpus.search(queries.parse(`words["cafe\u0301"]`))
  line = corpus.line(hits[0], 20)
  expect (line.start, line.end, line.before, line.passage) == (3, 8, "un ", "caf\u{e9}")
}
```

`index_file` turns an index into bytes and back, and `Tables.new` takes tables as Maps.

The index has an inverted list for each word and label. A sequence grows outward from its rarest word, relations use binary search, and free text is scanned in a stored normalized copy. Everything is held in memory, including the hits of each part of a query, so wide gaps between common words are costly. Five million words in two tokenizations took 5 s and 1.1 GB to index, and a typical search took 1 s, mostly to load the 280 MB file.

## What's proved
- Given the passages on its two sides, a relation keeps exactly those that comparing every pair by position would keep.
- Given the tokens that have each word, a sequence finds exactly the runs of tokens that trying every start and end would find.
- The set of passages that a query evaluates to is in order, and has no repeats.
- A line's passage is the stored text between the hit's offsets, and its context is the text right beside that.
- A document that's refused leaves the index unchanged.

## What's only tested
- That a whole search equals a full scan, on random corpora and queries. This covers what feeds and joins the proved parts: the inverted lists, free text, and the way back to offsets in each document.
- Normalization, against Python's NFD for every character that decomposes and every mark.
- The amount of context, the parsers, the refusal of wrong documents and damaged index files, and that a crash while saving leaves the old index or the new one.

That a hit's offsets lie inside its text, between code points, is checked at run time as its line is cut.
