// The inverted lists for one tokenization, and for one layer of spans. Offsets here count through
// all the documents, laid end to end, and words and labels have already been normalized.
part layer_checks, proofs/layers

import bytes { Bytes }
import parallel
import ./documents { Span, are_tokens, is_passage }
import ./entries {
  Entry, are_end_to_end, find_document, is_in_one_text, joined, text_at, text_at_is_the_passage,
  texts_are_apart,
}
import ./ranges { Range, RangeSet }
import ./sequences { TokenNumbers, are_in_order, is_listed, is_passage_of }
import ./spacing { comes_next }
import ./tables { Tables }

pub type Tokenization {
  // There's a none after each document, so that no sequence runs on into the next.
  pub readonly tokens: List<Range?>,
  // For each word, the places in `tokens` that have it.
  postings: Map<Text, List<Size>>,
}

pub Tokenization is Bytes

// Whether the tokens agree with the texts, and the inverted lists with both.
pub spec fn Tokenization.fits(self, entries: [Entry], tables: Tables) -> Bool {
  are_in_order(@tokens)
    and are_in_their_texts(@tokens, entries)
    and are_unbroken(@tokens, entries)
    and @lists_words(entries, tables)
}

// Each token cuts a passage from one text, and is followed by a token of that text or by a none.
spec fn are_in_their_texts(tokens: [Range?], entries: [Entry]) -> Bool {
  every at in 0..tokens.size { is_in_its_text(tokens, entries, at) }
}

spec fn is_in_its_text(tokens: [Range?], entries: [Entry], at: Int) -> Bool {
  some(some(token)) = tokens.get(at) else return true
  next = tokens.get(at + 1) else return false
  any entry in entries {
    entry.has(token) and (next is not some(_) or (next is some(other) and entry.has(other)))
  }
}

// A token that follows a none is the first of its text.
spec fn are_unbroken(tokens: [Range?], entries: [Entry]) -> Bool {
  every at in 1..tokens.size {
    tokens[at - 1] is not none or opens_its_text(tokens, entries, at)
  }
}

spec fn opens_its_text(tokens: [Range?], entries: [Entry], at: Int) -> Bool {
  some(some(token)) = tokens.get(at) else return true
  every entry in entries {
    if entry.has(token) {
      every i in 0..at {
        if tokens[i] is some(earlier) { earlier.end <= entry.base }
      }
    }
  }
}

// A token is listed under the normal form of its text, and under no other word.
spec fn Tokenization.lists_words(self, entries: [Entry], tables: Tables) -> Bool {
  (every word, places in @postings {
    every place in places { @has_word(entries, tables, place, word) }
  }) and every place in 0..@tokens.size { @tokens[place] is none or @is_listed(place) }
}

pub spec fn Tokenization.has_word(
  self,
  entries: [Entry],
  tables: Tables,
  place: Int,
  word: [u8],
) -> Bool {
  @tokens.get(place) is some(some(token)) and tables.normal_form(text_at(entries, token)) == word
}

spec fn Tokenization.is_listed(self, place: Int) -> Bool {
  any _, places in @postings {
    any listed in places { listed == place }
  }
}

// Whether this is the earlier tokenization, if any, with the tokens of a document that starts at
// `base`, and then a none.
pub spec fn Tokenization.gains(
  self,
  before: Tokenization?,
  given: [(Int, Int)],
  base: Int,
) -> Bool {
  earlier = if before is some(tokenization) { tokenization.tokens } else { [] }
  @tokens.size == earlier.size + given.size + 1
    and @tokens[..earlier.size] == earlier
    and @tokens[@tokens.size - 1] is none
    and (every place in earlier.size..@tokens.size - 1 {
      any pair in given { is_at(@tokens[place], base, pair) }
    })
    and every pair in given {
      any place in earlier.size..@tokens.size - 1 { is_at(@tokens[place], base, pair) }
    }
}

spec fn is_at(token: Range?, base: Int, pair: (Int, Int)) -> Bool {
  token is some(range) and range.start == base + pair.0 and range.end == base + pair.1
}

pub fn Tokenization.new() -> Tokenization { Tokenization { tokens: [], postings: Map() } }

// Adds the tokens of the last entry, whose offsets count from the start of its text.
pub fn Tokenization.add(edit self, entries: [Entry], given: [(Int, Int)], tables: Tables) {
  proved require are_end_to_end(entries)
    and entries.last() is some(last)
    and are_tokens(last.text, given)
  proved require @fits(entries[..entries.size - 1], tables)
  claim @fits(entries, tables) and @gains(old self, given, entries[entries.size - 1].base)

  entry = entries[entries.size - 1]
  in_order = given.sorted()
  spec first = @tokens.size
  proof fits_more_texts(self, entries, tables)
  for at, (start, end) in in_order {
    invariant @tokens.size == first + at and @tokens[..first] == old @tokens
    invariant every i in 0..at { is_at(@tokens[first + i], entry.base, in_order[i]) }
    invariant @lists_words(entries, tables)

    token = Range { start: entry.base + start, end: entry.base + end }
    proof text_at_is_the_passage(entries, entries.size - 1, token)
    spec before = self
    word = tables.normalize(entry.text[start..end])
    @postings.get_or_insert(word, []).push(@tokens.size)
    @tokens.push(token)
    prove @has_word(entries, tables, first + at, word) and @is_listed(first + at)
    prove every place in 0..first + at {
      if before.is_listed(place) { @is_listed(place) }
    }
  }

  @tokens.push(none)
  proof one_more_document(@tokens, first, entries, in_order)
}

pub spec fn Tokenization.lists(self, word: Text, place: Int) -> Bool {
  @postings.get(word) is some(places) and is_listed(places, place)
}

pub fn Tokenization.numbers_of(self, words: [Text]) -> TokenNumbers {
  claim every place: Int {
    is_listed(result, place) == any word in words { @lists(word, place) }
  }

  var numbers = List<Size>()
  for at, word in words {
    invariant every place: Int {
      is_listed(numbers, place) == any done in words[..at] { @lists(done, place) }
    }

    if @postings.get(word) is some(places) { numbers.extend(places) }
  }

  numbers.sort()
  numbers
}

pub fn Tokenization.count(self, words: [Text]) -> Int {
  words.sum(word => @postings.get(word)?.size else 0)
}

pub type SpanLayer { by_label: Map<Text, List<Range>> }

pub SpanLayer is Bytes

pub spec fn SpanLayer.has(self, label: Text, span: Range) -> Bool {
  @by_label.get(label) is some(spans) and spans.has(span)
}

// Each span cuts a passage from one text.
pub spec fn SpanLayer.fits(self, entries: [Entry]) -> Bool {
  every _, spans in @by_label {
    every span in spans { is_in_one_text(entries, span) }
  }
}

pub fn SpanLayer.new() -> SpanLayer { SpanLayer { by_label: Map() } }

// Adds the spans of the last entry, whose offsets count from the start of its text.
pub fn SpanLayer.add(edit self, entries: [Entry], spans: [Span], tables: Tables) {
  proved require entries.last() is some(entry)
    and every span in spans { is_passage(entry.text, span.start, span.end) }
  claim if (old self).fits(entries) { @fits(entries) }
  claim @gains(old self, spans, entries[entries.size - 1].base, tables)

  base = entries[entries.size - 1].base
  for at, span in spans {
    invariant if (old self).fits(entries) { @fits(entries) }
    invariant @gains(old self, spans[..at], base, tables)

    placed = Range { start: base + span.start, end: base + span.end }
    prove entries[entries.size - 1].has(placed)
    @by_label.get_or_insert(tables.normalize(span.label), []).push(placed)
  }
}

// Whether this is the earlier layer, if any, with the spans of a document that starts at `base`.
pub spec fn SpanLayer.gains(
  self,
  before: SpanLayer?,
  spans: [Span],
  base: Int,
  tables: Tables,
) -> Bool {
  every label: Text, range: Range {
    @has(label, range)
      == ((before is some(layer) and layer.has(label, range)) or any span in spans {
        range.start == base + span.start
          and range.end == base + span.end
          and label == tables.normal_form(span.label)
      })
  }
}

pub fn SpanLayer.count(self) -> Int { @by_label.map((_, spans) => spans.size).sum() }

pub fn SpanLayer.all(self) -> RangeSet {
  claim every span: Range {
    result.ranges.has(span) == any label: Text { @has(label, span) }
  }

  @labeled(@by_label.keys())
}

pub fn SpanLayer.labeled(self, labels: [Text]) -> RangeSet {
  claim every span: Range {
    result.ranges.has(span) == any label in labels { @has(label, span) }
  }

  var found = List<Range>()
  for at, label in labels {
    invariant every span: Range {
      found.has(span) == any done in labels[..at] { @has(done, span) }
    }

    if @by_label.get(label) is some(spans) { found.extend(spans) }
  }

  RangeSet.of(found)
}
