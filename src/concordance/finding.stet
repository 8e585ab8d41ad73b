// Works out the passages that match each kind of query, as ranges of the shared space.
part of index

// Only the passages that the sieve accepts are wanted. Knowing that early saves a sequence from
// growing past the span that has to hold it.
fn Index.find(self, query: Query, sieve: Sieve) -> RangeSet fails UnknownLayer {
  claim succeeds == @contents.knows(query)
  claim if succeeds { @contents.has_just_sifted(result, query, sieve) }

  match query {
    :text(text) => sieve.select(@find_text(text))
    :sequence(name, items) => @find_sequence(name, items, sieve)
    :spans(name, labels) => sieve.select(@find_spans(name, labels))
    :filtered(subject, conditions) => @find_filtered(subject, conditions, sieve)
    :either(choices) => @find_either(choices, sieve)
  }
}

fn Index.find_sequence(self, name: Text, items: Items, sieve: Sieve) -> RangeSet
    fails UnknownLayer {
  claim succeeds == @contents.knows(:sequence(name, items))
  claim if succeeds {
    @contents.has_just_sifted(result, :sequence(name, items), sieve)
  }

  tokenization = @tokenization(name)
  match @matcher_for(tokenization, items, sieve) {
    :runs(slots) => sequences.find_passages(tokenization.tokens, slots, sieve)
    :chain(chain) => {
      var in_tokens = sieve
      in_tokens.add(chain.spacing.among_tokens())
      chain.find_passages(in_tokens)
    }
  }
}

// A sequence, made ready to follow. Runs are faster, but their steps can only take tokens.
type Matcher = runs(slots: List<Slot>) | chain(Chain)

// The matcher may be wrong about the passages that the sieve doesn't accept.
fn Index.matcher_for(self, tokenization: Tokenization, items: Items, sieve: Sieve) -> Matcher
    fails UnknownLayer {
  proved require tokenization.fits(@contents.entries, @contents.tables)
  claim succeeds == every item in items { @contents.knows_item(item) }
  claim if succeeds and result is :runs(slots) {
    slots.any(slot => slot.min > 0) and every passage: Range {
      is_spelled(tokenization.tokens, slots, passage)
        == @contents.is_sequence(tokenization.tokens, items, passage)
    }
  }

  claim if succeeds and result is :chain(chain) {
    @contents.is_right_about(tokenization.tokens, chain, items, sieve)
  }

  if not items.all(item => item.target is :token(_)) {
    return :chain(@chain_for(tokenization, items, sieve))
  }

  slots = items.map(item => @slot_for(item, tokenization))
  proof slots_spell_items(@contents, tokenization, slots, items)
  :runs(slots)
}

fn Index.chain_for(self, tokenization: Tokenization, items: Items, sieve: Sieve) -> Chain
    fails UnknownLayer {
  proved require tokenization.fits(@contents.entries, @contents.tables)
  claim succeeds == every item in items { @contents.knows_item(item) }
  claim if succeeds {
    @contents.is_right_about(tokenization.tokens, result, items, sieve)
  }

  parts = sieve.for_parts()
  steps = items.map(item => @step_for(item, tokenization, parts))
  chain = Chain { spacing: Spacing.new(@contents.entries, tokenization.tokens), steps }

  // Each step is right about the parts of any passage that the sieve accepts.
  prove @contents.is_chain_for(tokenization.tokens, chain, items, parts)
  prove every passage: Range {
    if sieve.admits(passage) {
      chain.matches(passage)
        == @contents.can_deal(tokenization.tokens, items, items.size, 0, passage)
    }
  } by {
    steps_spell_items(@contents, tokenization.tokens, chain, items, parts, items.size, 0, passage)
  }

  chain
}

fn Index.tokenization(self, name: Text) -> read Tokenization fails UnknownLayer {
  @contents.tokenizations.get(name) else fail :tokenization(name)
}

fn Index.spacing(self, name: Text) -> Spacing fails UnknownLayer {
  Spacing.new(@contents.entries, @tokenization(name).tokens)
}

fn Index.find_spans(self, name: Text, wanted: List<Text>?) -> RangeSet fails UnknownLayer {
  claim succeeds == @contents.knows(:spans(name, wanted))
  claim if succeeds { @contents.has_just(result, :spans(name, wanted)) }

  layer = @contents.span_layers.get(name) else fail :spans(name)
  if wanted is some(labels) { layer.labeled(@normal_forms(labels)) } else { layer.all() }
}

// A condition that has to wait for its candidates.
type Postponed { condition: read Condition, scope: Scope }

fn Index.find_filtered(self, subject: Query, conditions: [Condition], take sieve: Sieve) -> RangeSet
    fails UnknownLayer {
  claim succeeds
    == (@contents.knows(subject)
      and every condition in conditions { @contents.can_test(condition) })
  claim if succeeds {
    every passage: Range {
      result.ranges.has(passage)
        == (@contents.matches(subject, passage)
          and (old sieve).admits(passage)
          and every condition in conditions { @contents.meets(condition, passage) })
    }
  }

  var postponed = List<Postponed>()
  for at, condition in conditions {
    // Each condition so far is either in the sieve or postponed.
    invariant every later in postponed { later.scope.suits(later.condition.link) }
    invariant (every done in conditions[..at] { @contents.can_test(done) })
      == every later in postponed { @contents.can_test(later.condition) }
    invariant every passage: Range {
      ((old sieve).admits(passage)
          and every done in conditions[..at] { @contents.meets(done, passage) })
        == (sieve.admits(passage)
          and every later in postponed { @contents.meets(later.condition, passage) })
    }

    match @plan_for_hits(subject, condition) {
      :other_first => sieve.add(@filter_for(condition))
      :candidates_first(scope) => postponed.push(Postponed { condition, scope })
    }
  }

  prove every passage: Range {
    if @contents.matches(subject, passage) { is_in_one_text(@contents.entries, passage) }
  } by {
    matches_are_in_one_text(@contents, subject, passage)
  }

  var found = @find(subject, sieve)
  for at, later in postponed {
    invariant every done in postponed[..at] { @contents.can_test(done.condition) }
    invariant every passage: Range {
      found.ranges.has(passage)
        == (@contents.matches(subject, passage)
          and sieve.admits(passage)
          and every done in postponed[..at] { @contents.meets(done.condition, passage) })
    }

    found = @filter_inside(found, later.condition, later.scope).select(found)
  }

  found
}

// Only looks inside the candidates, so the filter may be wrong about any other passage.
fn Index.filter_inside(self, candidates: RangeSet, condition: Condition, scope: Scope) -> Filter
    fails UnknownLayer {
  proved require scope.suits(condition.link) and @contents.are_in_texts(candidates.ranges)
  claim succeeds == @contents.can_test(condition)
  claim if succeeds {
    every passage in candidates.ranges {
      result.admits(passage) == @contents.meets(condition, passage)
    }
  }

  others = match scope {
    :equal_hits => @find(condition.other, Sieve.of(Filter.new(:equaling, false, copy candidates)))
    :inner_hits => @find(condition.other, Sieve.of(Filter.new(:within, false, copy candidates)))
    :covers => @find_covers(condition.other, Holders.new(candidates))
  }

  @filter_from(condition, others)
}

fn Index.find_either(self, choices: List<Query>, sieve: Sieve) -> RangeSet fails UnknownLayer {
  claim succeeds == @contents.knows(:either(choices))
  claim if succeeds { @contents.has_just_sifted(result, :either(choices), sieve) }

  var found = List<Range>()
  for at, choice in choices {
    invariant every passage: Range {
      found.has(passage)
        == (sieve.admits(passage)
          and any done in choices[..at] { @contents.matches(done, passage) })
    }

    found.extend(@find(choice, sieve).ranges)
  }

  RangeSet.of(found)
}

fn Index.find_text(self, text: Word) -> RangeSet {
  claim @contents.has_just(result, :text(text))

  needle = @contents.tables.normalize(text)
  var found = List<Range>()
  for at, entry in @contents.entries {
    invariant every passage: Range {
      found.has(passage) == any done in @contents.entries[..at] {
        is_match(
          @contents.tables,
          done.text,
          passage.start - done.base,
          passage.end - done.base,
          needle,
        )
      }
    }

    ranges = @normals[at].find(needle)
    shifted =
      ranges.map(range => Range { start: entry.base + range.start, end: entry.base + range.end })
    prove every passage: Range {
      shifted.has(passage) == is_match(
        @contents.tables,
        entry.text,
        passage.start - entry.base,
        passage.end - entry.base,
        needle,
      )
    } by {
      if passage.start >= entry.base {
        range = Range { start: passage.start - entry.base, end: passage.end - entry.base }
        prove ranges.has(range)
          == is_match(@contents.tables, entry.text, range.start, range.end, needle)
      }
    }

    found.append(shifted)
  }

  RangeSet.of(found)
}

// The step may leave out the hits that the sieve doesn't accept.
fn Index.step_for(self, item: Item, tokenization: Tokenization, sieve: Sieve) -> Step
    fails UnknownLayer {
  proved require tokenization.fits(@contents.entries, @contents.tables)
  claim succeeds == @contents.knows_item(item)
  claim if succeeds {
    @contents.is_step_for(tokenization.tokens, result, item, sieve)
  }

  hits: RangeSet? = match item.target {
    :token(none) if item.conditions.is_empty() => none
    :token(_) => @slot_for(item, tokenization).select(tokenization.tokens)
    :hit(query) => @find_filtered(query, item.conditions, sieve)
  }

  Step { hits, min: item.min, max: item.max }
}

fn Index.slot_for(self, item: Item, tokenization: Tokenization) -> Slot fails UnknownLayer {
  proved require tokenization.fits(@contents.entries, @contents.tables) and item.target is :token(_)
  claim succeeds == @contents.knows_item(item)
  claim if succeeds { @contents.stands_for(tokenization.tokens, result, item) }

  numbers: TokenNumbers? = if item.target is :token(some(words)) {
    @numbers_for(words, tokenization)
  } else {
    none
  }

  slot = Slot { numbers, min: item.min, max: item.max }
  filters = item.conditions.map(condition => @token_filter(tokenization.tokens, slot, condition))
  Slot { ..slot, filters }
}

// Returns a filter that's right about the tokens which the slot can take.
fn Index.token_filter(self, tokens: [Range?], slot: Slot, condition: Condition) -> Filter
    fails UnknownLayer {
  proved require every item in tokens {
    if item is some(token) { is_in_one_text(@contents.entries, token) }
  }

  claim succeeds == @contents.can_test(condition)
  claim if succeeds {
    every number: Int {
      if fits(tokens, slot, number) and tokens[number] is some(token) {
        result.admits(token) == @contents.meets(condition, token)
      }
    }
  }

  match @plan_for_tokens(slot.numbers?.size else tokens.size, condition) {
    :other_first => @filter_for(condition)
    :candidates_first(scope) => @filter_inside(slot.select(tokens), condition, scope)
  }
}

fn Index.numbers_for(self, words: [Word], tokenization: Tokenization) -> TokenNumbers {
  proved require tokenization.fits(@contents.entries, @contents.tables)
  claim every place: Int {
    is_listed(result, place) == any word in words {
      tokenization.has_word(
        @contents.entries,
        @contents.tables,
        place,
        @contents.tables.normal_form(word),
      )
    }
  }

  tokenization.numbers_of(@normal_forms(words))
}

fn Index.filter_for(self, condition: Condition) -> Filter fails UnknownLayer {
  claim succeeds == @contents.can_test(condition)
  claim if succeeds {
    every passage: Range {
      result.admits(passage) == @contents.meets(condition, passage)
    }
  }

  @filter_from(condition, @find(condition.other, Sieve.new()))
}

fn Index.filter_from(self, condition: Condition, take others: RangeSet) -> Filter
    fails UnknownLayer {
  claim succeeds == @contents.knows_link(condition.link)
  claim if succeeds {
    every a: Range {
      result.admits(a)
        == (condition.is_negated
          != any b in (old others).ranges { @contents.are_linked(a, condition.link, b) })
    }
  }

  match condition.link {
    :lies(relation) => Filter.new(relation, condition.is_negated, others)
    :followed_by(name) => @spacing(name).followed_by(condition.is_negated, others)
    :preceded_by(name) => @spacing(name).preceded_by(condition.is_negated, others)
  }
}

fn Index.normal_forms(self, words: [Text]) -> List<Text> {
  claim result.size == words.size
    and every i in 0..words.size { result[i] == @contents.tables.normal_form(words[i]) }

  words.map(word => @contents.tables.normalize(word))
}
