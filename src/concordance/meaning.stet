// What a query means, as README.md gives it. This only reads the texts, and where the tokens and
// spans are. A full scan would ask it of every passage.
part of index

pub spec fn Contents.matches(self, query: Query, passage: Range) -> Bool {
  decreases (query_size(query), 0, 0)

  match query {
    :text(text) => any entry in @entries {
      is_match(
        @tables,
        entry.text,
        passage.start - entry.base,
        passage.end - entry.base,
        @tables.normal_form(text),
      )
    }
    :sequence(name, items) =>
      @tokenizations.get(name) is some(layer) and @is_sequence(layer.tokens, items, passage)
    :spans(name, labels) => @span_layers.get(name) is some(layer) and any label: Text {
      layer.has(label, passage) and match labels {
        some(wanted) => any each in wanted { @tables.normal_form(each) == label }
        none => true
      }
    }
    :filtered(subject, conditions) => @matches(subject, passage)
      and every condition in conditions { @meets(condition, passage) }
    :either(choices) => any choice in choices { @matches(choice, passage) }
  }
}

spec fn Contents.has_just(self, found: RangeSet, query: Query) -> Bool {
  every passage: Range { found.ranges.has(passage) == @matches(query, passage) }
}

spec fn Contents.has_just_sifted(self, found: RangeSet, query: Query, sieve: Sieve) -> Bool {
  every passage: Range {
    found.ranges.has(passage) == (@matches(query, passage) and sieve.admits(passage))
  }
}

spec fn Contents.meets(self, condition: Condition, passage: Range) -> Bool {
  decreases (condition_size(condition), 0, 0)

  condition.is_negated != any other: Range {
    @matches(condition.other, other) and @are_linked(passage, condition.link, other)
  }
}

spec fn Contents.are_linked(self, a: Range, link: Link, b: Range) -> Bool {
  match link {
    :lies(relation) => holds(a, relation, b)
    :followed_by(name) =>
      @tokenizations.get(name) is some(layer) and comes_next(@entries, layer.tokens, a, b)
    :preceded_by(name) =>
      @tokenizations.get(name) is some(layer) and comes_next(@entries, layer.tokens, b, a)
  }
}

spec fn Contents.is_sequence(self, tokens: [Range?], items: [Item], passage: Range) -> Bool {
  decreases (items_size(items), items.size + 1, 0)

  is_among_tokens(@entries, tokens, passage) and @can_deal(tokens, items, items.size, 0, passage)
}

// Whether the passage can be dealt out to the first `done` items, and then to `count` repeats of
// the next. It's none if they take nothing.
spec fn Contents.can_deal(
  self,
  tokens: [Range?],
  items: [Item],
  done: Int,
  count: Int,
  passage: Range?,
) -> Bool {
  decreases (items_size(items), done, count)

  if count > 0 {
    0 <= done < items.size and any earlier: Range?, last: Range {
      @can_deal(tokens, items, done, count - 1, earlier)
        and @can_take(tokens, items[done], last)
        and is_joined(earlier, last, passage)
        and (earlier is none or (earlier is some(a) and comes_next(@entries, tokens, a, last)))
    }
  } else if 0 < done <= items.size {
    any repeats in items[done - 1].min..=items[done - 1].max {
      @can_deal(tokens, items, done - 1, repeats, passage)
    }
  } else {
    passage is none
  }
}

spec fn Contents.can_take(self, tokens: [Range?], item: Item, passage: Range) -> Bool {
  decreases (item_size(item), 0, 0)

  (every condition in item.conditions { @meets(condition, passage) }) and match item.target {
    :token(none) => tokens.has(passage)
    :token(some(words)) => tokens.has(passage) and any word in words {
      @tables.normal_form(word) == @tables.normal_form(text_at(@entries, passage))
    }
    :hit(query) => @matches(query, passage)
  }
}

// Whether some document has each layer that the query names.
pub spec fn Contents.knows(self, query: Query) -> Bool {
  match query {
    :text(_) => true
    :sequence(name, items) => @tokenizations.has(name) and every item in items { @knows_item(item) }
    :spans(name, _) => @span_layers.has(name)
    :filtered(subject, conditions) => @knows(subject)
      and every condition in conditions { @can_test(condition) }
    :either(choices) => every choice in choices { @knows(choice) }
  }
}

spec fn Contents.knows_item(self, item: Item) -> Bool {
  (every condition in item.conditions { @can_test(condition) }) and match item.target {
    :token(_) => true
    :hit(query) => @knows(query)
  }
}

spec fn Contents.can_test(self, condition: Condition) -> Bool {
  @knows(condition.other) and @knows_link(condition.link)
}

spec fn Contents.knows_link(self, link: Link) -> Bool {
  match link {
    :lies(_) => true
    :followed_by(name) | :preceded_by(name) => @tokenizations.has(name)
  }
}

// These don't go by the definition above. They say what must never happen to a reader of the hits.

// Cutting a hit for some text out of the original never gives other text.
pub proof fn text_hits_cut_that_text(index: Index, text: Word) {
  claim if index.search(:text(text)) returns hits {
    every hit in hits { index.cuts_out(hit, text) }
  }

  // The text that matched is the hit's own, since no two texts share an offset.
  prove every hit: Hit, passage: Range {
    if index.is_at(hit, passage) and index.contents.matches(:text(text), passage) {
      index.cuts_out(hit, text)
    }
  } by {
    texts_are_apart(index.contents.entries)
  }
}

// Nor does cutting out a hit for one word.
pub proof fn word_hits_cut_that_word(index: Index, name: Text, items: Items, word: Word) {
  require items is [item] and item.target == :token([word]) and item.min == 1 and item.max == 1
  claim if index.search(:sequence(name, items)) returns hits {
    every hit in hits { index.cuts_out(hit, word) }
  }

  prove every hit: Hit, passage: Range {
    if index.is_at(hit, passage) and index.contents.matches(:sequence(name, items), passage) {
      index.cuts_out(hit, word)
    }
  } by {
    entries.text_at_is_the_passage(index.contents.entries, hit.document, passage)
  }
}

spec fn Index.cuts_out(self, hit: Hit, wanted: [u8]) -> Bool {
  tables = @contents.tables
  @contents.entries.get(hit.document) is some(entry)
    and is_passage(entry.text, hit.start, hit.end)
    and tables.normal_form(entry.text.bytes[hit.start..hit.end]) == tables.normal_form(wanted)
}

// A sequence skips no part of a token: each such byte of a hit is in a hit of one of its steps.
pub proof fn sequences_skip_no_token(
  contents: Contents,
  name: Text,
  items: Items,
  passage: Range,
  token: Range,
  at: Int,
) {
  require contents.matches(:sequence(name, items), passage), has_offset(passage, at)
  require contents.tokenizations.get(name) is some(layer) and layer.tokens.has(token)
  require has_offset(token, at)
  claim contents.tokenizations.get(name) is some(layer)
    and contents.is_taken(layer.tokens, items, passage, at)

  if contents.tokenizations.get(name) is some(layer) {
    dealing_skips_no_token(contents, layer.tokens, items, items.size, 0, passage, token, at)
  }
}

spec fn Contents.is_taken(self, tokens: [Range?], items: [Item], passage: Range, at: Int) -> Bool {
  any item in items {
    any part: Range {
      @can_take(tokens, item, part) and holds(part, :within, passage) and has_offset(part, at)
    }
  }
}

// Nothing contains, overlaps, equals, follows or precedes something in another document.
pub proof fn relations_stay_in_one_document(
  index: Index,
  hit: Hit,
  a: Range,
  link: Link,
  other: Hit,
  b: Range,
) {
  require index.is_at(hit, a), index.is_at(other, b), index.contents.are_linked(a, link, b)
  claim hit.document == other.document

  texts_are_apart(index.contents.entries)
}
