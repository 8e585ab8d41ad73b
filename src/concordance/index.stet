// The library's entry point: add documents to an Index, search it, and show the hits in context.
import bytes { Bytes }
import json { Json }
import ./documents { Document }
import ./layers { SpanLayer, Tokenization }
import ./normal_text { NormalText }
import ./queries { Condition, Item, Query }
import ./ranges { Range, RangeSet }
import ./relations { Filter }
import ./sequences { Slot }
import ./tables { Tables }

// The documents are laid end to end in one space of offsets, so that each layer needs just one
// inverted list for all of them. Passages of different documents then never relate.
pub type Index {
  tables: Tables,
  entries: List<Entry>,
  names: Set<Text>,
  tokenizations: Map<Text, Tokenization>,
  span_layers: Map<Text, SpanLayer>,
}

pub Index is Bytes { is_saved = true }

// `base` is where the text starts in the shared space.
data Entry { name: Text, text: Text, normal: NormalText, base: Size }

// `document` counts from 0, in the order of adding. The offsets are bytes of its original text.
pub data Hit { document: Size, start: Size, end: Size }

pub data RepeatedName { name: Text }

RepeatedName is Shown {
  fn text(self) -> Text { "there's already a document named {json.quote(@name)}" }
}

// A misspelled name is refused, since under `not` it would let everything through.
pub type UnknownLayer = tokenization(Text) | spans(Text)

UnknownLayer is Shown {
  fn text(self) -> Text {
    match self {
      :tokenization(name) => "no document has a tokenization named {json.quote(name)}"
      :spans(name) => "no document has a span layer named {json.quote(name)}"
    }
  }
}

pub fn Index.new(take tables: Tables) -> Index {
  Index { tables, entries: [], names: Set(), tokenizations: Map(), span_layers: Map() }
}

pub fn Index.add(edit self, document: Document) {
  // A document that's refused leaves the index as it was.
  claim if fails { identical(self, old self) }

  if @names.has(document.name) { fail RepeatedName { name: document.name } }
  document.check()

  base = if @entries.last() is some(last) { last.base + last.text.size } else { 0 }
  for name, tokens in document.tokens {
    edit tokenization = @tokenizations.get_or_insert(name, Tokenization.new())
    for (start, end) in tokens.sorted() {
      word = @tables.normalize(document.text[start..end])
      tokenization.add(Range { start: base + start, end: base + end }, word)
    }

    tokenization.end_document()
  }

  for name, spans in document.spans {
    edit layer = @span_layers.get_or_insert(name, SpanLayer.new())
    for span in spans {
      layer.add(
        Range { start: base + span.start, end: base + span.end },
        @tables.normalize(span.label),
      )
    }
  }

  normal = NormalText.new(document.text, @tables)
  @entries.push(Entry { name: document.name, text: document.text, normal, base })
  @names.add(document.name)
}

// Returns each matching passage once, ordered by document, then start, then end.
pub fn Index.search(self, query: Query) -> List<Hit> fails UnknownLayer {
  @find(query).ranges.map(range => @locate(range))
}

fn Index.locate(self, range: Range) -> Hit {
  document = @entries.partition_point(entry => entry.base <= range.start) - 1
  base = @entries[document].base
  Hit { document, start: range.start - base, end: range.end - base }
}

fn Index.find(self, query: Query) -> RangeSet fails UnknownLayer {
  match query {
    :text(text) => @find_text(text)
    :sequence(name, items) => {
      tokenization = @tokenizations.get(name) else fail :tokenization(name)
      tokenization.find(items.map(item => @slot_for(item, tokenization)))
    }
    :spans(name, wanted) => {
      layer = @span_layers.get(name) else fail :spans(name)
      if wanted is some(labels) { layer.labeled(@normal_forms(labels)) } else { layer.all() }
    }
    :filtered(subject, conditions) => {
      var found = @find(subject)
      for condition in conditions { found = @filter_for(condition).select(found) }
      found
    }
    :either(choices) => RangeSet.of(choices.flat_map(choice => @find(choice).ranges))
  }
}

fn Index.find_text(self, text: Str) -> RangeSet {
  needle = @tables.normalize(text)
  var found = List<Range>()
  for entry in @entries {
    for range in entry.normal.find(needle) {
      found.push(Range { start: entry.base + range.start, end: entry.base + range.end })
    }
  }

  RangeSet.of(found)
}

fn Index.slot_for(self, item: Item, tokenization: Tokenization) -> Slot fails UnknownLayer {
  Slot {
    numbers: item.words.map(words => tokenization.numbers_of(@normal_forms(words))),
    filters: item.conditions.map(condition => @filter_for(condition)),
    min: item.min,
    max: item.max,
  }
}

fn Index.filter_for(self, condition: Condition) -> Filter fails UnknownLayer {
  Filter.new(condition.relation, condition.is_negated, @find(condition.other))
}

fn Index.normal_forms(self, words: [Text]) -> List<Text> {
  words.map(word => @tables.normalize(word))
}

// One line of a concordance. The three pieces are consecutive parts of the original text.
pub data Line is Json {
  document: Str,
  start: Size,
  end: Size,
  before: Str,
  passage: Str,
  after: Str,
}

// Returns a hit of this index with up to `context` characters on each side.
pub fn Index.line(self, hit: Hit, context: Size) -> Line {
  spec text = @entries[hit.document].text.bytes
  spec earlier = text[..hit.start]
  spec later = text[hit.end..]
  claim result.document == @entries[hit.document].name
  claim result.start == hit.start and result.end == hit.end
  claim result.passage == text[hit.start..hit.end]
  claim earlier.ends_with(result.before) and later.starts_with(result.after)

  // The context is whole characters, and is only short where the document ends.
  claim @tables.is_cut(earlier, earlier.size - result.before.size)
  claim @tables.is_cut(later, result.after.size)
  claim @tables.character_count(result.before) == min(context, @tables.character_count(earlier))
  claim @tables.character_count(result.after) == min(context, @tables.character_count(later))

  entry = @entries[hit.document]
  Line {
    document: entry.name,
    start: hit.start,
    end: hit.end,
    before: @tables.last_characters(entry.text[..hit.start], context),
    passage: entry.text[hit.start..hit.end],
    after: @tables.first_characters(entry.text[hit.end..], context),
  }
}
