// Shows a hit with its context counted in tokens.
part of index

// An index, with one of its tokenizations laid out to find the tokens beside any hit.
pub type TokenContext { index: read Index, spacing: Spacing }
  claim every token in @spacing.tokens { is_in_one_text(@index.contents.entries, token) }

// This goes through all the tokens, so keep the result to show many hits.
pub fn Index.context_in(self, name: Text) -> TokenContext fails UnknownLayer {
  from self
  claim succeeds == @contents.tokenizations.has(name)
  claim if succeeds {
    identical(result.index, self)
      and @contents.tokenizations.get(name) is some(layer)
      and every token: Range { result.spacing.tokens.has(token) == layer.tokens.has(token) }
  }

  TokenContext { index: self, spacing: @spacing(name) }
}

spec fn TokenContext.is_near_before(self, token: Range, hit: Hit, count: Int) -> Bool {
  @index.contents.entries.get(hit.document) is some(entry)
    and @spacing.is_near_before(token, entry.base + hit.start, entry, count)
}

spec fn TokenContext.is_near_after(self, token: Range, hit: Hit, count: Int) -> Bool {
  @index.contents.entries.get(hit.document) is some(entry)
    and @spacing.is_near_after(token, entry.base + hit.end, entry, count)
}

// Returns a hit of the index with the nearest `count` tokens on each side. If the outermost has
// only part of a character, the line has the rest of that character too.
pub fn TokenContext.line(self, hit: Hit, count: Size) -> Line {
  require hit.start <= hit.end <= @index.contents.entries[hit.document].text.size

  spec source = @index.contents.entries[hit.document]
  spec text = source.text.bytes
  spec left = hit.start - result.before.size
  spec right = hit.end + result.after.size
  claim result.document == source.name and result.start == hit.start and result.end == hit.end
  claim result.passage == text[hit.start..hit.end]
  claim text[..hit.start].ends_with(result.before) and text[hit.end..].starts_with(result.after)

  // The line has the whole of each of the nearest tokens, even one that's on both sides of the hit.
  claim every token in @spacing.tokens {
    if @is_near_before(token, hit, count) or @is_near_after(token, hit, count) {
      source.base + left <= token.start and token.end <= source.base + right
    }
  }

  // Neither outer end is inside a character.
  claim result.before.is_empty() or @index.contents.tables.is_cut(text, left)
  claim result.after.is_empty() or @index.contents.tables.is_cut(text, right)

  // Neither side goes any further than those two rules need.
  claim result.before.is_empty() or any token in @spacing.tokens {
    @is_near_before(token, hit, count) and every at in left + 1..=token.start - source.base {
      not @index.contents.tables.is_cut(text, at)
    }
  }

  claim result.after.is_empty() or any token in @spacing.tokens {
    @is_near_after(token, hit, count)
      and every at in token.end - source.base..right { not @index.contents.tables.is_cut(text, at) }
  }

  tables = @index.contents.tables
  entry = @index.contents.entries[hit.document]
  proof texts_are_apart(@index.contents.entries)
  first = match @spacing.farthest_before(entry.base + hit.start, entry, count) {
    some(token) => tables.cut_at_or_before(entry.text, token.start - entry.base)
    none => hit.start
  }

  last = match @spacing.farthest_after(entry.base + hit.end, entry, count) {
    some(token) => tables.cut_at_or_after(entry.text, token.end - entry.base)
    none => hit.end
  }

  Line {
    document: entry.name,
    start: hit.start,
    end: hit.end,
    before: entry.text[first..hit.start],
    passage: entry.text[hit.start..hit.end],
    after: entry.text[hit.end..last],
  }
}
