// The inverted lists for one tokenization, and for one layer of spans. Offsets here count through
// all the documents, laid end to end, and words and labels have already been normalized.
import bytes { Bytes }
import ./documents { Span, is_passage }
import ./entries { Entry, are_end_to_end, find_holder, is_in_one_text }
import ./ranges { Range, RangeSet }
import ./sequences { Slot, TokenNumbers }
import ./tables { Tables }

pub type Tokenization {
  // In order, with a none after each document, so that no sequence runs on into the next.
  tokens: List<Range?>,
  // For each word, the places in `tokens` that have it.
  postings: Map<Text, List<Size>>,
}

pub Tokenization is Bytes

pub fn Tokenization.new() -> Tokenization { Tokenization { tokens: [], postings: Map() } }

// Tokens have to be added in the order of the text.
pub fn Tokenization.add(edit self, token: Range, word: Str) {
  @postings.get_or_insert(word, []).push(@tokens.size)
  @tokens.push(token)
}

pub fn Tokenization.end_document(edit self) { @tokens.push(none) }

pub fn Tokenization.numbers_of(self, words: [Text]) -> TokenNumbers {
  var numbers = List<Size>()
  for word in words {
    if @postings.get(word) is some(places) { numbers.extend(places) }
  }

  numbers.sort()
  numbers
}

// A passage runs from the start of its first token to the end of its last.
pub fn Tokenization.find(self, slots: [Slot]) -> RangeSet {
  require slots.any(slot => slot.min > 0)

  RangeSet.of(sequences.find_runs(@tokens, slots).ranges
    .map(run => Range { start: @token(run.start).start, end: @token(run.end - 1).end }))
}

fn Tokenization.token(self, number: Size) -> Range {
  @tokens[number] else panic("a run never includes the end of a document")
}

pub type SpanLayer { by_label: Map<Text, List<Range>> }

pub SpanLayer is Bytes

pub spec fn SpanLayer.has(self, label: Text, span: Range) -> Bool {
  @by_label.get(label) is some(spans) and spans.has(span)
}

// Each span cuts a passage from one text.
pub spec fn SpanLayer.fits(self, entries: [Entry]) -> Bool {
  every _, spans in @by_label {
    every span in spans { is_in_one_text(entries, span) }
  }
}

pub fn SpanLayer.new() -> SpanLayer { SpanLayer { by_label: Map() } }

// Adds the spans of the last entry, whose offsets count from the start of its text.
pub fn SpanLayer.add(edit self, entries: [Entry], spans: [Span], tables: Tables) {
  proved require entries.last() is some(entry)
    and every span in spans { is_passage(entry.text, span.start, span.end) }
  claim if (old self).fits(entries) { @fits(entries) }
  claim @gains(old self, spans, entries[entries.size - 1].base, tables)

  base = entries[entries.size - 1].base
  for at, span in spans {
    invariant if (old self).fits(entries) { @fits(entries) }
    invariant @gains(old self, spans[..at], base, tables)

    placed = Range { start: base + span.start, end: base + span.end }
    prove entries[entries.size - 1].has(placed)
    @by_label.get_or_insert(tables.normalize(span.label), []).push(placed)
  }
}

// Whether this is the earlier layer, if any, with the spans of a document that starts at `base`.
pub spec fn SpanLayer.gains(
  self,
  before: SpanLayer?,
  spans: [Span],
  base: Int,
  tables: Tables,
) -> Bool {
  every label: Text, range: Range {
    @has(label, range)
      == ((before is some(layer) and layer.has(label, range)) or any span in spans {
        range.start == base + span.start
          and range.end == base + span.end
          and label == tables.normal_form(span.label)
      })
  }
}

pub fn SpanLayer.check(self, entries: [Entry]) -> Bool {
  proved require are_end_to_end(entries)
  claim result == @fits(entries)

  @by_label.all((_, spans) => spans.all(span => find_holder(entries, span) is not none))
}

pub fn SpanLayer.all(self) -> RangeSet {
  claim every span: Range {
    result.ranges.has(span) == any label: Text { @has(label, span) }
  }

  @labeled(@by_label.keys())
}

pub fn SpanLayer.labeled(self, labels: [Text]) -> RangeSet {
  claim every span: Range {
    result.ranges.has(span) == any label in labels { @has(label, span) }
  }

  var found = List<Range>()
  for at, label in labels {
    invariant every span: Range {
      found.has(span) == any done in labels[..at] { @has(done, span) }
    }

    if @by_label.get(label) is some(spans) { found.extend(spans) }
  }

  RangeSet.of(found)
}
