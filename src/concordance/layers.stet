// The inverted lists for one tokenization, and for one layer of spans. Offsets here count through
// all the documents, laid end to end, and words and labels have already been normalized.
import bytes { Bytes }
import ./ranges { Range, RangeSet }
import ./sequences { Slot, TokenNumbers }

pub type Tokenization {
  // In order, with a none after each document, so that no sequence runs on into the next.
  tokens: List<Range?>,
  // For each word, the places in `tokens` that have it.
  postings: Map<Text, List<Size>>,
}

pub Tokenization is Bytes

pub fn Tokenization.new() -> Tokenization { Tokenization { tokens: [], postings: Map() } }

// Tokens have to be added in the order of the text.
pub fn Tokenization.add(edit self, token: Range, word: Str) {
  @postings.get_or_insert(word, []).push(@tokens.size)
  @tokens.push(token)
}

pub fn Tokenization.end_document(edit self) { @tokens.push(none) }

pub fn Tokenization.numbers_of(self, words: [Text]) -> TokenNumbers {
  var numbers = List<Size>()
  for word in words {
    if @postings.get(word) is some(places) { numbers.extend(places) }
  }

  numbers.sort()
  numbers
}

// A passage runs from the start of its first token to the end of its last.
pub fn Tokenization.find(self, slots: [Slot]) -> RangeSet {
  require slots.any(slot => slot.min > 0)

  RangeSet.of(sequences.find_runs(@tokens, slots).ranges
    .map(run => Range { start: @token(run.start).start, end: @token(run.end - 1).end }))
}

fn Tokenization.token(self, number: Size) -> Range {
  @tokens[number] else panic("a run never includes the end of a document")
}

pub type SpanLayer { by_label: Map<Text, List<Range>> }

pub SpanLayer is Bytes

pub fn SpanLayer.new() -> SpanLayer { SpanLayer { by_label: Map() } }

pub fn SpanLayer.add(edit self, span: Range, label: Str) {
  @by_label.get_or_insert(label, []).push(span)
}

pub fn SpanLayer.all(self) -> RangeSet { @labeled(@by_label.keys()) }

pub fn SpanLayer.labeled(self, labels: [Text]) -> RangeSet {
  var found = List<Range>()
  for label in labels {
    if @by_label.get(label) is some(spans) { found.extend(spans) }
  }

  RangeSet.of(found)
}
