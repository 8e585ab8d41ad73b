// Shows a hit with its context counted in tokens.
part of index

// An index, with one of its tokenizations laid out to find the tokens beside any hit.
pub type TokenContext { index: read Index, spacing: Spacing }

// This goes through all the tokens, so keep the result to show many hits.
pub fn Index.context_in(self, name: Text) -> TokenContext fails UnknownLayer {
  from self

  TokenContext { index: self, spacing: @spacing(name) }
}

// Returns a hit of the index with the nearest `count` tokens on each side. If the outermost has
// only part of a character, the line has the rest of that character too.
pub fn TokenContext.line(self, hit: Hit, count: Size) -> Line {
  tables = @index.contents.tables
  entry = @index.contents.entries[hit.document]
  whole = Range { start: entry.base, end: entry.base + entry.text.size }
  first = match @spacing.farthest_before(entry.base + hit.start, whole, count) {
    some(token) => tables.cut_at_or_before(entry.text, token.start - entry.base)
    none => hit.start
  }

  last = match @spacing.farthest_after(entry.base + hit.end, whole, count) {
    some(token) => tables.cut_at_or_after(entry.text, token.end - entry.base)
    none => hit.end
  }

  Line {
    document: entry.name,
    start: hit.start,
    end: hit.end,
    before: entry.text[first..hit.start],
    passage: entry.text[hit.start..hit.end],
    after: entry.text[hit.end..last],
  }
}
