# Notes

## Open questions about the spec
- **May a token or a span be empty, as a treebank's traces are?** For now it's refused. It has no passage to show, and at a boundary it would lie within both neighbors.
- **May the tokens of one tokenization overlap, as when French "du" is read as "de" and "le"?** For now that's refused, since "the next token" would have no meaning. Such readings fit in a span layer.

## Rules that must always hold
1. A hit's offsets cut exactly the matching passage out of my original text, even where normalization changed its length.
2. Whether one thing contains or overlaps another depends only on where they are in the original, whichever layers they come from.
3. A search finds just what a full scan would find, and shows each passage once.
4. A word is found however its accents are encoded, as far as my tables say, and a different word isn't.
5. The context around a hit is my own text, unchanged, and never comes from another document.
6. A document, table, query or index file that's wrong is refused with a reason, and never spoils what I've already indexed.
