// Works out the passages that match each kind of query, as ranges of the shared space.
part of index

fn Index.find(self, query: Query) -> RangeSet fails UnknownLayer {
  claim succeeds == @contents.knows(query)
  claim if succeeds { @contents.has_just(result, query) }

  match query {
    :text(text) => @find_text(text)
    :sequence(name, items) => @find_sequence(name, items)
    :spans(name, labels) => @find_spans(name, labels)
    :filtered(subject, conditions) => @select(@find(subject), conditions)
    :either(choices) => @find_either(choices)
  }
}

fn Index.find_sequence(self, name: Text, items: Items) -> RangeSet fails UnknownLayer {
  claim succeeds == @contents.knows(:sequence(name, items))
  claim if succeeds { @contents.has_just(result, :sequence(name, items)) }

  tokenization = @contents.tokenizations.get(name) else fail :tokenization(name)
  slots = items.map(item => @slot_for(item, tokenization))
  prove every run: Range {
    spells(tokenization.tokens, slots, 0, slots.size, run.start, run.end)
      == @contents.can_deal(tokenization.tokens, items, 0, run.start, run.end)
  } by {
    slots_spell_items(@contents, tokenization.tokens, slots, items, 0, run.start, run.end)
  }

  tokenization.find(slots)
}

fn Index.find_spans(self, name: Text, wanted: List<Text>?) -> RangeSet fails UnknownLayer {
  claim succeeds == @contents.knows(:spans(name, wanted))
  claim if succeeds { @contents.has_just(result, :spans(name, wanted)) }

  layer = @contents.span_layers.get(name) else fail :spans(name)
  if wanted is some(labels) { layer.labeled(@normal_forms(labels)) } else { layer.all() }
}

fn Index.select(self, take candidates: RangeSet, conditions: [Condition]) -> RangeSet
    fails UnknownLayer {
  claim succeeds == every condition in conditions { @contents.knows(condition.other) }
  claim if succeeds {
    every passage: Range {
      result.ranges.has(passage)
        == ((old candidates).ranges.has(passage)
          and every condition in conditions { @contents.meets(condition, passage) })
    }
  }

  for condition in conditions { candidates = @filter_for(condition).select(candidates) }
  candidates
}

fn Index.find_either(self, choices: List<Query>) -> RangeSet fails UnknownLayer {
  claim succeeds == @contents.knows(:either(choices))
  claim if succeeds { @contents.has_just(result, :either(choices)) }

  var found = List<Range>()
  for at, choice in choices {
    invariant every passage: Range {
      found.has(passage) == any done in choices[..at] { @contents.matches(done, passage) }
    }

    found.extend(@find(choice).ranges)
  }

  RangeSet.of(found)
}

fn Index.find_text(self, text: Word) -> RangeSet {
  claim @contents.has_just(result, :text(text))

  needle = @contents.tables.normalize(text)
  var found = List<Range>()
  for at, entry in @contents.entries {
    invariant every passage: Range {
      found.has(passage) == any done in @contents.entries[..at] {
        is_match(
          @contents.tables,
          done.text,
          passage.start - done.base,
          passage.end - done.base,
          needle,
        )
      }
    }

    ranges = @normals[at].find(needle)
    shifted =
      ranges.map(range => Range { start: entry.base + range.start, end: entry.base + range.end })
    prove every passage: Range {
      shifted.has(passage) == is_match(
        @contents.tables,
        entry.text,
        passage.start - entry.base,
        passage.end - entry.base,
        needle,
      )
    } by {
      if passage.start >= entry.base {
        range = Range { start: passage.start - entry.base, end: passage.end - entry.base }
        prove ranges.has(range)
          == is_match(@contents.tables, entry.text, range.start, range.end, needle)
      }
    }

    found.append(shifted)
  }

  RangeSet.of(found)
}

fn Index.slot_for(self, item: Item, tokenization: Tokenization) -> Slot fails UnknownLayer {
  proved require tokenization.fits(@contents.entries, @contents.tables)
  claim succeeds == every condition in item.conditions { @contents.knows(condition.other) }
  claim if succeeds { @contents.stands_for(tokenization.tokens, result, item) }

  numbers = @numbers_for(item, tokenization)
  filters = item.conditions.map(condition => @filter_for(condition))
  Slot { numbers, filters, min: item.min, max: item.max }
}

fn Index.numbers_for(self, item: Item, tokenization: Tokenization) -> TokenNumbers? {
  proved require tokenization.fits(@contents.entries, @contents.tables)
  claim (result is none) == (item.words is none)
  claim if result is some(numbers) and item.words is some(words) {
    every place: Int {
      is_listed(numbers, place) == any word in words {
        tokenization.has_word(
          @contents.entries,
          @contents.tables,
          place,
          @contents.tables.normal_form(word),
        )
      }
    }
  }

  tokenization.numbers_of(@normal_forms(try item.words))
}

fn Index.filter_for(self, condition: Condition) -> Filter fails UnknownLayer {
  claim succeeds == @contents.knows(condition.other)
  claim if succeeds {
    every passage: Range {
      result.admits(passage) == @contents.meets(condition, passage)
    }
  }

  Filter.new(condition.relation, condition.is_negated, @find(condition.other))
}

fn Index.normal_forms(self, words: [Text]) -> List<Text> {
  claim result.size == words.size
    and every i in 0..words.size { result[i] == @contents.tables.normal_form(words[i]) }

  words.map(word => @contents.tables.normalize(word))
}
