# Notes

## Rules that must always hold
1. A hit's offsets cut exactly the matching passage out of my original text, even where normalization changed its length.
2. Whether one thing contains or overlaps another depends only on where they are in the original, whichever layers they come from.
3. A search finds just what a full scan would find, and shows each passage once, however many ways it matches.
4. A word is found however its accents are encoded, as far as my tables say, and a different word isn't.
5. The context around a hit is my own text, unchanged, and never comes from another document.
6. A document, table, query or index file that's wrong is refused with a reason, and never spoils what I've already indexed.
7. As far as my tables say, a text search never starts or ends inside a character, so composed and decomposed spellings of Tamil or Korean give the same hits.
8. Context is cut at its outer ends only between whole characters.
9. Tables are either followed as written or refused with a reason, and checking them never uses up the memory.
10. Whether one passage comes next after another depends only on where they and the tokens are in the original. It never skips a token or part of one, and never joins two documents.
11. The hits, their offsets and their order are the same however the context is counted.
12. With context in tokens, a line shows the whole of each of the nearest N tokens on each side, or of all that there are.
13. Indexing never replaces a file of mine that holds something other than an index, and a refused run changes no file.

## Other rules
- An empty token or span is refused. It has no passage to show, and at a boundary it would lie within both neighbors.
- Tokens that overlap in one tokenization are refused, since "the next token" would have no meaning. A reading such as French "du" as "de" and "le" fits in a span layer.
- A hit is a passage, so spans with the same offsets are one hit, whatever their labels, and neither is strictly within the other.
- A token is normalized alone and matched whole. It may part a mark or a vowel sign from its letter if its tokenization says so, and the rest of that character then counts as one character of its context. An offset inside a code point is refused.
- Where one code point decomposes into several letters, as the ligature "ﬁ" does if the tables say so, a text search can't match some of them. It can where the original already spells them separately, if each is a character.
- Korean syllables decompose if the tables have UnicodeData.txt's `<Hangul Syllable, First>` line, or list them one by one. Only that line makes a spelled-out syllable one character.
- Tables may have blank lines and `#` comments, and a line may end with LF, CR LF or CR. A code point that's listed twice, or a decomposition that leads back to itself, is refused.
- A table's line is refused if it has room for two entries: eleven fields or more, unless it has UnicodeData.txt's fifteen or those after the sixth are empty. So are code points in angle brackets, which aren't a tag.
- A range is refused for a decomposition even if that has a tag. Hangul's two lines may leave their class empty, but are refused if it isn't a number.
- Each document needs a name of its own. The names of documents and layers are compared byte for byte, and a tokenization may share its name with a span layer.
- A query that names a layer which no document has is refused, even in an optional step. A document that lacks a layer just has nothing in it.
- `--context-in` accepts a tokenization that some document names, even with no tokens in it.
- A span with no label has the label `""`. An unknown field in a document is refused.
- A sequence needs one step that isn't optional, a word can't be empty, and a query can nest about 200 deep.
- A name that's followed by `[` is always a tokenization's, in a step too, even if it's quoted or starts with `_`. But a step that starts with `_?` or `_{` is any token.
- Queries, tables, documents and the name after `--context-in` have to be UTF-8, and a string with half a surrogate pair is refused.
- An index file whose parts disagree is refused, even if its checksum is right and the query wouldn't read those parts. Those checks are worth their cost, and a file needn't stand up to forgery any further than README.md says.
- An index file from an earlier version is still read, though that version can't read today's. It answers as it did until it's built again, so one that was saved without categories still parts a vowel sign from its letter, and its decompositions may be over the limit.
- Finding no hits isn't an error, and a search isn't refused for having many.
- `index` replaces its output whole, saves nothing if any input is wrong, and won't write over an input.
- `index` won't replace a file that has something in it but can't be read, and exits with 2. An index that's damaged in its first 18 bytes no longer counts as one, and has to be removed by hand.
- Only the command refuses empty input. The library accepts empty tables and an index with no documents, and a saved one opens.
