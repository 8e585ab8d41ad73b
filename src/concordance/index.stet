// The library's entry point: add documents to an Index, search it, and show the hits in context.
part contents, estimates, finding, meaning, plans, token_context, covers/of_queries, proofs/index

import bytes { Bytes }
import json { Json }
import parallel
import ./chains { Chain, Step }
import ./covers { Holders, stand_in_for }
import ./documents { Document, is_passage }
import ./entries {
  Entry, are_end_to_end, check_bases, end_of, find_document, is_in_one_text, join, next_base,
  text_at, texts_are_apart,
}
import ./layers {
  SpanLayer, Tokenization, fits_more_texts, next_token_comes_next, run_is_in_one_text,
}
import ./normal_text { NormalText, is_match }
import ./queries { Condition, Item, Items, Link, Query, Word }
import ./ranges { Range, RangeSet, is_joined }
import ./relations { Filter, Sieve, has_offset, holds, is_bound }
import ./sequences {
  Slot, TokenNumbers, fits, is_listed, is_passage_of, is_spelled, only_tokens_spell, spells,
  spells_one_more, spells_some,
}
import ./spacing { Spacing, comes_next, is_among_tokens, parts_are_among_tokens }
import ./tables { Tables }

pub type Index {
  pub readonly contents: Contents,
  // These follow from the entries. They aren't saved, so no file can make them disagree.
  names: Set<Text>,
  normals: List<NormalText>,
}
  claim @contents.is_sound()
  claim every name: Text { @names.has(name) == has_name(@contents.entries, name) }
  claim have_own_names(@contents.entries)
  claim @normals.size == @contents.entries.size and every at, entry in @contents.entries {
    @normals[at].is_copy_of(entry.text, @contents.tables)
  }

spec fn has_name(entries: [Entry], name: Text) -> Bool {
  any entry in entries { entry.name == name }
}

spec fn have_own_names(entries: [Entry]) -> Bool {
  every at, entry in entries { not has_name(entries[..at], entry.name) }
}

// `document` counts from 0, in the order of adding. The offsets are bytes of its original text.
pub data Hit { document: Size, start: Size, end: Size }

pub data RepeatedName { name: Text }

RepeatedName is Shown {
  fn text(self) -> Text { "there's already a document named {json.quote(@name)}" }
}

// A misspelled name is refused, since under `not` it would let everything through.
pub type UnknownLayer = tokenization(Text) | spans(Text)

UnknownLayer is Shown {
  fn text(self) -> Text {
    match self {
      :tokenization(name) => "no document has a tokenization named {json.quote(name)}"
      :spans(name) => "no document has a span layer named {json.quote(name)}"
    }
  }
}

pub fn Index.new(take tables: Tables) -> Index {
  claim identical(result.contents.tables, old tables) and result.contents.entries.is_empty()
  claim result.contents.tokenizations.is_empty() and result.contents.span_layers.is_empty()

  contents = Contents { tables, entries: [], tokenizations: Map(), span_layers: Map() }
  Index { contents, names: Set(), normals: [] }
}

// Returns none if the contents disagree with each other, as only those from a file can.
pub fn Index.restore(take contents: Contents) -> Index? {
  claim (result is not none)
    == ((old contents).is_sound() and have_own_names((old contents).entries))
  claim if result is some(index) { identical(index.contents, old contents) }

  var names = Set<Text>()
  for at, entry in contents.entries {
    invariant every name: Text { names.has(name) == has_name(contents.entries[..at], name) }

    if not names.add(entry.name) { return none }
  }

  (is_sound, normals) = parallel.both_complete(
    () => contents.check(),
    () => parallel.map(contents.entries, entry => NormalText.new(entry.text, contents.tables)),
  )

  if not is_sound { return none }
  Index { contents, names, normals }
}

pub fn Index.add(edit self, document: Document) {
  spec before = old @contents
  claim succeeds == (document.is_valid() and not has_name(before.entries, document.name))

  // A document that's refused leaves the index as it was.
  claim if fails { identical(self, old self) }

  // Otherwise the index gains just that document.
  claim if succeeds { @contents.gains(before, document) }

  if @names.has(document.name) { fail RepeatedName { name: document.name } }
  document.check()

  normal = NormalText.new(document.text, @contents.tables)
  @contents.add(document)
  @normals.push(normal)
  @names.add(document.name)
}

// Returns each matching passage once, ordered by document, then start, then end.
pub fn Index.search(self, query: Query) -> List<Hit> fails UnknownLayer {
  claim succeeds == @contents.knows(query)

  // Each hit is a passage that matches, and each passage that matches is a hit.
  claim if succeeds {
    every hit in result {
      any passage: Range { @contents.matches(query, passage) and @is_at(hit, passage) }
    }
  }

  claim if succeeds {
    every passage: Range {
      if @contents.matches(query, passage) {
        any hit in result { @is_at(hit, passage) }
      }
    }
  }

  claim if succeeds {
    every j in 0..result.size {
      every i in 0..j { comes_before(result[i], result[j]) }
    }
  }

  found = @find(query, Sieve.new())

  // Without this, `locate` could panic.
  prove every passage: Range {
    if @contents.matches(query, passage) { is_in_one_text(@contents.entries, passage) }
  } by {
    matches_are_in_one_text(@contents, query, passage)
  }

  proof texts_are_apart(@contents.entries)
  found.ranges.map(range => @locate(range))
}

// Whether the hit cuts whole code points from its own document, at that place in the shared space.
spec fn Index.is_at(self, hit: Hit, passage: Range) -> Bool {
  @contents.entries.get(hit.document) is some(entry)
    and is_passage(entry.text, hit.start, hit.end)
    and passage.start == entry.base + hit.start
    and passage.end == entry.base + hit.end
}

spec fn comes_before(a: Hit, b: Hit) -> Bool {
  (a.document, a.start, a.end) < (b.document, b.start, b.end)
}

fn Index.locate(self, range: Range) -> Hit {
  proved require is_in_one_text(@contents.entries, range)
  claim @is_at(result, range)

  document = find_document(@contents.entries, range) else panic("a match is in one document")
  base = @contents.entries[document].base
  Hit { document, start: range.start - base, end: range.end - base }
}

// One line of a concordance. The three pieces are consecutive parts of the original text.
pub data Line is Json {
  document: Str,
  start: Size,
  end: Size,
  before: Str,
  passage: Str,
  after: Str,
}

// Returns a hit of this index with up to `context` characters on each side.
pub fn Index.line(self, hit: Hit, context: Size) -> Line {
  spec text = @contents.entries[hit.document].text.bytes
  spec earlier = text[..hit.start]
  spec later = text[hit.end..]
  claim result.document == @contents.entries[hit.document].name
  claim result.start == hit.start and result.end == hit.end
  claim result.passage == text[hit.start..hit.end]
  claim earlier.ends_with(result.before) and later.starts_with(result.after)

  // The context is whole characters, and is only short where the document ends.
  claim @contents.tables.is_cut(earlier, earlier.size - result.before.size)
  claim @contents.tables.is_cut(later, result.after.size)
  claim @contents.tables.character_count(result.before)
    == min(context, @contents.tables.character_count(earlier))
  claim @contents.tables.character_count(result.after)
    == min(context, @contents.tables.character_count(later))

  entry = @contents.entries[hit.document]
  Line {
    document: entry.name,
    start: hit.start,
    end: hit.end,
    before: @contents.tables.last_characters(entry.text[..hit.start], context),
    passage: entry.text[hit.start..hit.end],
    after: @contents.tables.first_characters(entry.text[hit.end..], context),
  }
}
