// The library's entry point: add documents to an Index, search it, and show the hits in context.
part meaning, proofs/index

import bytes { Bytes }
import json { Json }
import parallel
import ./documents { Document, is_passage }
import ./entries {
  Entry, are_end_to_end, check_bases, end_of, find_holder, is_in_one_text, join, next_base, text_at,
  texts_are_apart,
}
import ./layers { SpanLayer, Tokenization, fits_more_texts, is_passage_of, run_is_in_one_text }
import ./normal_text { NormalText, is_match }
import ./queries { Condition, Item, Items, Query, Word }
import ./ranges { Range, RangeSet }
import ./relations { Filter, holds }
import ./sequences { Slot, TokenNumbers, fits, is_listed, spells }
import ./tables { Tables }

pub type Index {
  pub readonly contents: Contents,
  // These follow from the entries. They aren't saved, so no file can make them disagree.
  names: Set<Text>,
  normals: List<NormalText>,
}
  claim @contents.is_sound()
  claim every name: Text { @names.has(name) == has_name(@contents.entries, name) }
  claim have_own_names(@contents.entries)
  claim @normals.size == @contents.entries.size
    and every at, entry in @contents.entries { @normals[at].mirrors(entry.text, @contents.tables) }

// The part of an index that's saved.
pub type Contents {
  tables: Tables,
  entries: List<Entry>,
  tokenizations: Map<Text, Tokenization>,
  span_layers: Map<Text, SpanLayer>,
}

pub Contents is Bytes {
  is_saved = true
  removed = ["names"]
}

// The parts agree with each other.
spec fn Contents.is_sound(self) -> Bool {
  are_end_to_end(@entries)
    and (every _, layer in @tokenizations { layer.fits(@entries, @tables) })
    and every _, layer in @span_layers { layer.fits(@entries) }
}

spec fn has_name(entries: [Entry], name: Text) -> Bool {
  any entry in entries { entry.name == name }
}

spec fn have_own_names(entries: [Entry]) -> Bool {
  every at, entry in entries { not has_name(entries[..at], entry.name) }
}

// `document` counts from 0, in the order of adding. The offsets are bytes of its original text.
pub data Hit { document: Size, start: Size, end: Size }

pub data RepeatedName { name: Text }

RepeatedName is Shown {
  fn text(self) -> Text { "there's already a document named {json.quote(@name)}" }
}

// A misspelled name is refused, since under `not` it would let everything through.
pub type UnknownLayer = tokenization(Text) | spans(Text)

UnknownLayer is Shown {
  fn text(self) -> Text {
    match self {
      :tokenization(name) => "no document has a tokenization named {json.quote(name)}"
      :spans(name) => "no document has a span layer named {json.quote(name)}"
    }
  }
}

pub fn Index.new(take tables: Tables) -> Index {
  contents = Contents { tables, entries: [], tokenizations: Map(), span_layers: Map() }
  Index { contents, names: Set(), normals: [] }
}

// Returns none if the contents disagree with each other, as only those from a file can.
pub fn Index.restore(take contents: Contents) -> Index? {
  claim (result is not none)
    == ((old contents).is_sound() and have_own_names((old contents).entries))
  claim if result is some(index) { identical(index.contents, old contents) }

  var names = Set<Text>()
  for at, entry in contents.entries {
    invariant every name: Text { names.has(name) == has_name(contents.entries[..at], name) }

    if not names.add(entry.name) { return none }
  }

  (is_sound, normals) = parallel.both_complete(
    () => contents.check(),
    () => parallel.map(contents.entries, entry => NormalText.new(entry.text, contents.tables)),
  )

  if not is_sound { return none }
  Index { contents, names, normals }
}

fn Contents.check(self) -> Bool {
  claim result == @is_sound()

  text = join(@entries)
  check_bases(@entries)
    and @tokenizations.all((_, layer) => layer.check(@entries, text, @tables))
    and @span_layers.all((_, layer) => layer.check(@entries))
}

pub fn Index.add(edit self, document: Document) {
  spec before = old @contents
  claim succeeds == (document.is_valid() and not has_name(before.entries, document.name))

  // A document that's refused leaves the index as it was.
  claim if fails { identical(self, old self) }

  // Otherwise the index gains just that document.
  claim if succeeds { @contents.gains(before, document) }

  if @names.has(document.name) { fail RepeatedName { name: document.name } }
  document.check()

  normal = NormalText.new(document.text, @contents.tables)
  @contents.add(document)
  @normals.push(normal)
  @names.add(document.name)
}

// Whether these are the earlier contents, with the document after them and nothing else changed.
spec fn Contents.gains(self, before: Contents, document: Document) -> Bool {
  base = end_of(before.entries)
  identical(@tables, before.tables)
    and @entries.last() is some(entry)
    and @entries == before.entries + [entry]
    and entry.name == document.name
    and entry.text == document.text
    and entry.base == base
    and gains_tokens(@tokenizations, before.tokenizations, document, base)
    and gains_spans(@span_layers, before.span_layers, document, base, @tables)
}

spec fn gains_tokens(
  layers: Map<Text, Tokenization>,
  before: Map<Text, Tokenization>,
  document: Document,
  base: Int,
) -> Bool {
  every name: Text {
    if document.tokens.get(name) is some(tokens) {
      layers.get(name) is some(layer) and layer.gains(before.get(name), tokens, base)
    } else {
      identical(layers.get(name), before.get(name))
    }
  }
}

spec fn gains_spans(
  layers: Map<Text, SpanLayer>,
  before: Map<Text, SpanLayer>,
  document: Document,
  base: Int,
  tables: Tables,
) -> Bool {
  every name: Text {
    if document.spans.get(name) is some(spans) {
      layers.get(name) is some(layer) and layer.gains(before.get(name), spans, base, tables)
    } else {
      identical(layers.get(name), before.get(name))
    }
  }
}

fn Contents.add(edit self, document: Document) {
  proved require @is_sound() and document.is_valid()
  claim @is_sound() and @gains(old self, document)

  base = next_base(@entries)
  @entries.push(Entry { name: document.name, text: document.text, base })
  add_tokens(edit @tokenizations, @entries, document, @tables)
  add_spans(edit @span_layers, @entries, document, @tables)
}

fn add_tokens(
  edit layers: Map<Text, Tokenization>,
  entries: [Entry],
  document: Document,
  tables: Tables,
) {
  proved require document.is_valid()
    and entries.last() is some(entry)
    and entry.text == document.text
  proved require are_end_to_end(entries)
  proved require every _, layer in layers { layer.fits(entries[..entries.size - 1], tables) }
  spec base = entries[entries.size - 1].base
  claim every _, layer in layers { layer.fits(entries, tables) }
  claim gains_tokens(layers, old layers, document, base)

  prove every _, layer in layers { layer.fits(entries, tables) } by {
    fits_more_texts(layer, entries, tables)
  }

  for name, tokens in document.tokens {
    invariant every _, layer in layers { layer.fits(entries, tables) }
    invariant every other: Text {
      if document.tokens.get(other) is some(given) and not _rest.has(other) {
        layers.get(other) is some(layer) and layer.gains((old layers).get(other), given, base)
      } else {
        identical(layers.get(other), (old layers).get(other))
      }
    }

    layers.get_or_insert(name, Tokenization.new()).add(entries, tokens, tables)
  }
}

fn add_spans(
  edit layers: Map<Text, SpanLayer>,
  entries: [Entry],
  document: Document,
  tables: Tables,
) {
  proved require document.is_valid()
    and entries.last() is some(entry)
    and entry.text == document.text
  proved require every _, layer in layers { layer.fits(entries) }
  spec base = entries[entries.size - 1].base
  claim every _, layer in layers { layer.fits(entries) }
  claim gains_spans(layers, old layers, document, base, tables)

  for name, spans in document.spans {
    invariant every _, layer in layers { layer.fits(entries) }
    invariant every other: Text {
      if document.spans.get(other) is some(given) and not _rest.has(other) {
        layers.get(other) is some(layer)
          and layer.gains((old layers).get(other), given, base, tables)
      } else {
        identical(layers.get(other), (old layers).get(other))
      }
    }

    layers.get_or_insert(name, SpanLayer.new()).add(entries, spans, tables)
  }
}

// Returns each matching passage once, ordered by document, then start, then end.
pub fn Index.search(self, query: Query) -> List<Hit> fails UnknownLayer {
  claim succeeds == @contents.knows(query)

  // Each hit is a passage that matches, and each passage that matches is a hit.
  claim if succeeds {
    every hit in result {
      any passage: Range { @contents.matches(query, passage) and @is_at(hit, passage) }
    }
  }

  claim if succeeds {
    every passage: Range {
      if @contents.matches(query, passage) {
        any hit in result { @is_at(hit, passage) }
      }
    }
  }

  claim if succeeds {
    every j in 0..result.size {
      every i in 0..j { comes_before(result[i], result[j]) }
    }
  }

  found = @find(query)

  // Without this, `locate` could panic.
  prove every passage: Range {
    if @contents.matches(query, passage) { is_in_one_text(@contents.entries, passage) }
  } by {
    matches_are_in_one_text(@contents, query, passage)
  }

  proof texts_are_apart(@contents.entries)
  found.ranges.map(range => @locate(range))
}

// Whether the hit cuts whole code points from its own document, at that place in the shared space.
spec fn Index.is_at(self, hit: Hit, passage: Range) -> Bool {
  @contents.entries.get(hit.document) is some(entry)
    and is_passage(entry.text, hit.start, hit.end)
    and passage.start == entry.base + hit.start
    and passage.end == entry.base + hit.end
}

spec fn comes_before(a: Hit, b: Hit) -> Bool {
  (a.document, a.start, a.end) < (b.document, b.start, b.end)
}

fn Index.locate(self, range: Range) -> Hit {
  proved require is_in_one_text(@contents.entries, range)
  claim @is_at(result, range)

  document = find_holder(@contents.entries, range) else panic("a match is in one document")
  base = @contents.entries[document].base
  Hit { document, start: range.start - base, end: range.end - base }
}

fn Index.find(self, query: Query) -> RangeSet fails UnknownLayer {
  claim succeeds == @contents.knows(query)
  claim if succeeds { @contents.has_just(result, query) }

  match query {
    :text(text) => @find_text(text)
    :sequence(name, items) => @find_sequence(name, items)
    :spans(name, labels) => @find_spans(name, labels)
    :filtered(subject, conditions) => @select(@find(subject), conditions)
    :either(choices) => @find_either(choices)
  }
}

fn Index.find_sequence(self, name: Text, items: Items) -> RangeSet fails UnknownLayer {
  claim succeeds == @contents.knows(:sequence(name, items))
  claim if succeeds { @contents.has_just(result, :sequence(name, items)) }

  tokenization = @contents.tokenizations.get(name) else fail :tokenization(name)
  slots = items.map(item => @slot_for(item, tokenization))
  prove every run: Range {
    spells(tokenization.tokens, slots, 0, slots.size, run.start, run.end)
      == @contents.can_deal(tokenization.tokens, items, 0, run.start, run.end)
  } by {
    slots_spell_items(@contents, tokenization.tokens, slots, items, 0, run.start, run.end)
  }

  tokenization.find(slots)
}

fn Index.find_spans(self, name: Text, wanted: List<Text>?) -> RangeSet fails UnknownLayer {
  claim succeeds == @contents.knows(:spans(name, wanted))
  claim if succeeds { @contents.has_just(result, :spans(name, wanted)) }

  layer = @contents.span_layers.get(name) else fail :spans(name)
  if wanted is some(labels) { layer.labeled(@normal_forms(labels)) } else { layer.all() }
}

fn Index.select(self, take candidates: RangeSet, conditions: [Condition]) -> RangeSet
    fails UnknownLayer {
  claim succeeds == every condition in conditions { @contents.knows(condition.other) }
  claim if succeeds {
    every passage: Range {
      result.ranges.has(passage)
        == ((old candidates).ranges.has(passage)
          and every condition in conditions { @contents.meets(condition, passage) })
    }
  }

  for condition in conditions { candidates = @filter_for(condition).select(candidates) }
  candidates
}

fn Index.find_either(self, choices: List<Query>) -> RangeSet fails UnknownLayer {
  claim succeeds == @contents.knows(:either(choices))
  claim if succeeds { @contents.has_just(result, :either(choices)) }

  var found = List<Range>()
  for at, choice in choices {
    invariant every passage: Range {
      found.has(passage) == any done in choices[..at] { @contents.matches(done, passage) }
    }

    found.extend(@find(choice).ranges)
  }

  RangeSet.of(found)
}

fn Index.find_text(self, text: Word) -> RangeSet {
  claim @contents.has_just(result, :text(text))

  needle = @contents.tables.normalize(text)
  var found = List<Range>()
  for at, entry in @contents.entries {
    invariant every passage: Range {
      found.has(passage) == any done in @contents.entries[..at] {
        is_match(
          @contents.tables,
          done.text,
          passage.start - done.base,
          passage.end - done.base,
          needle,
        )
      }
    }

    ranges = @normals[at].find(needle)
    shifted =
      ranges.map(range => Range { start: entry.base + range.start, end: entry.base + range.end })
    prove every passage: Range {
      shifted.has(passage) == is_match(
        @contents.tables,
        entry.text,
        passage.start - entry.base,
        passage.end - entry.base,
        needle,
      )
    } by {
      if passage.start >= entry.base {
        range = Range { start: passage.start - entry.base, end: passage.end - entry.base }
        prove ranges.has(range)
          == is_match(@contents.tables, entry.text, range.start, range.end, needle)
      }
    }

    found.append(shifted)
  }

  RangeSet.of(found)
}

fn Index.slot_for(self, item: Item, tokenization: Tokenization) -> Slot fails UnknownLayer {
  proved require tokenization.fits(@contents.entries, @contents.tables)
  claim succeeds == every condition in item.conditions { @contents.knows(condition.other) }
  claim if succeeds { @contents.stands_for(tokenization.tokens, result, item) }

  numbers = @numbers_for(item, tokenization)
  filters = item.conditions.map(condition => @filter_for(condition))
  Slot { numbers, filters, min: item.min, max: item.max }
}

fn Index.numbers_for(self, item: Item, tokenization: Tokenization) -> TokenNumbers? {
  proved require tokenization.fits(@contents.entries, @contents.tables)
  claim (result is none) == (item.words is none)
  claim if result is some(numbers) and item.words is some(words) {
    every place: Int {
      is_listed(numbers, place) == any word in words {
        tokenization.has_word(
          @contents.entries,
          @contents.tables,
          place,
          @contents.tables.normal_form(word),
        )
      }
    }
  }

  tokenization.numbers_of(@normal_forms(try item.words))
}

fn Index.filter_for(self, condition: Condition) -> Filter fails UnknownLayer {
  claim succeeds == @contents.knows(condition.other)
  claim if succeeds {
    every passage: Range {
      result.admits(passage) == @contents.meets(condition, passage)
    }
  }

  Filter.new(condition.relation, condition.is_negated, @find(condition.other))
}

fn Index.normal_forms(self, words: [Text]) -> List<Text> {
  claim result.size == words.size
    and every i in 0..words.size { result[i] == @contents.tables.normal_form(words[i]) }

  words.map(word => @contents.tables.normalize(word))
}

// One line of a concordance. The three pieces are consecutive parts of the original text.
pub data Line is Json {
  document: Str,
  start: Size,
  end: Size,
  before: Str,
  passage: Str,
  after: Str,
}

// Returns a hit of this index with up to `context` characters on each side.
pub fn Index.line(self, hit: Hit, context: Size) -> Line {
  spec text = @contents.entries[hit.document].text.bytes
  spec earlier = text[..hit.start]
  spec later = text[hit.end..]
  claim result.document == @contents.entries[hit.document].name
  claim result.start == hit.start and result.end == hit.end
  claim result.passage == text[hit.start..hit.end]
  claim earlier.ends_with(result.before) and later.starts_with(result.after)

  // The context is whole characters, and is only short where the document ends.
  claim @contents.tables.is_cut(earlier, earlier.size - result.before.size)
  claim @contents.tables.is_cut(later, result.after.size)
  claim @contents.tables.character_count(result.before)
    == min(context, @contents.tables.character_count(earlier))
  claim @contents.tables.character_count(result.after)
    == min(context, @contents.tables.character_count(later))

  entry = @contents.entries[hit.document]
  Line {
    document: entry.name,
    start: hit.start,
    end: hit.end,
    before: @contents.tables.last_characters(entry.text[..hit.start], context),
    passage: entry.text[hit.start..hit.end],
    after: @contents.tables.first_characters(entry.text[hit.end..], context),
  }
}
