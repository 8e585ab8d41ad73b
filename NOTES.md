# Notes

## Rules that must always hold
1. A hit's offsets cut exactly the matching passage out of my original text, even where normalization changed its length.
2. Whether one thing contains, overlaps or comes next after another depends only on where they and the tokens are in the original, whichever layers they come from. What comes next never skips a token or part of one, and never joins two documents.
3. A search finds just what a full scan would find, and shows each passage once, however many ways it matches. The hits, their offsets and their order are the same however the context is counted.
4. As far as my tables say, a word is found however it's encoded, a different word isn't, and a text search never starts or ends inside a character. So composed and decomposed spellings give the same hits, in Tamil or Korean as with accents.
5. The context around a hit is my own text, unchanged. It never comes from another document, and its outer ends are cut only between whole characters. Counted in tokens, it shows the whole of each of the nearest N tokens on each side, or of all that there are.
6. Tables are either followed as written or refused, and checking them never uses up the memory.
7. Nothing of mine is spoiled. A document, table, query or index file that's wrong is refused with a reason, which changes no file and nothing that I've already indexed. Indexing replaces its output whole, and never replaces an input or a file that holds something other than an index.

## Other rules

### Documents
- An empty token or span is refused, since it has no passage to show, and at a boundary it would lie within both neighbors. So is an offset inside a code point, and an unknown field.
- A span with no label has the label `""`.
- The names of documents and layers are compared byte for byte, and a tokenization may share its name with a span layer.
- Documents, tables, queries and the name after `--context-in` have to be UTF-8, and a string with half a surrogate pair is refused.

### Tables
- Tables may have blank lines and `#` comments, and a line may end with LF, CR LF or CR.
- A code point that's listed twice is refused.
- A line is refused if it has room for two entries: eleven fields or more, unless it has UnicodeData.txt's fifteen or those after the sixth are empty. So are code points in angle brackets, which aren't a tag.
- A range is refused for a decomposition even if that has a tag. Hangul's two lines may leave their class empty, but are refused if it isn't a number.
- Korean syllables decompose if the tables have UnicodeData.txt's `<Hangul Syllable, First>` line, or list them one by one.

### Searches
- A sequence needs one step that isn't optional, a word can't be empty, and a query can nest about 200 deep.
- A name that's followed by `[` is always a tokenization's, in a step too, even if it's quoted or starts with `_`. But a step that starts with `_?` or `_{` is any token.
- A document that lacks a layer just has nothing in it. `--context-in` accepts a tokenization that some document names, even with no tokens in it.
- Spans with the same offsets are one hit, whatever their labels, and neither is strictly within the other.
- A token is normalized alone and matched whole. If it parts a mark or a vowel sign from its letter, the rest of that character counts as one character of its context.
- Where one code point decomposes into several letters, as the ligature "ﬁ" does if the tables say so, a text search can't match some of them. It can where the original already spells them separately, if each is a character.

### Index files
- An earlier version can't read today's files. A file that was saved before the tables' categories were read still parts a vowel sign from its letter, until it's built again.
- `index` won't replace a file that has something in it but can't be read, and exits with 2.
- An index that's damaged in its first 18 bytes no longer counts as one, and has to be removed by hand.
