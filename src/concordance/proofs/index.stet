// Lemmas that join the parts of a search.
part of index

// These show that the definition of a match isn't circular, since a part is smaller than its query.
spec fn query_size(query: Query) -> Int {
  claim result > 0

  1 + match query {
    :text(_) | :spans(_, _) => 0
    :sequence(_, items) => items_size(items)
    :filtered(subject, conditions) =>
      query_size(subject) + conditions.sum(each => condition_size(each))
    :either(choices) => choices.sum(choice => query_size(choice))
  }
}

spec fn items_size(items: [Item]) -> Int {
  claim result > 0

  1 + items.sum(item => item_size(item))
}

spec fn item_size(item: Item) -> Int {
  claim result > 0

  target_size = if item.target is :hit(query) { query_size(query) } else { 0 }
  1 + target_size + item.conditions.sum(each => condition_size(each))
}

spec fn condition_size(condition: Condition) -> Int {
  claim result > 0

  1 + query_size(condition.other)
}

spec fn Contents.stands_for(self, tokens: [Range?], slot: Slot, item: Item) -> Bool {
  slot.min == item.min and slot.max == item.max and every place: Int {
    fits(tokens, slot, place)
      == (tokens.get(place) is some(some(token)) and @can_take(tokens, item, token))
  }
}

spec fn Contents.are_slots_for(self, layer: Tokenization, slots: [Slot], items: [Item]) -> Bool {
  are_end_to_end(@entries)
    and layer.fits(@entries, @tables)
    and slots.size == items.size
    and every at, item in items {
      item.target is :token(_) and @stands_for(layer.tokens, slots[at], item)
    }
}

// Where the items only take tokens, going by what comes next is the same as counting the tokens.
proof fn slots_spell_items(contents: Contents, layer: Tokenization, slots: [Slot], items: Items) {
  require contents.are_slots_for(layer, slots, items)
  claim every passage: Range {
    contents.is_sequence(layer.tokens, items, passage) == any run: Range {
      spells(layer.tokens, slots, 0, slots.size, run.start, run.end)
        and is_passage_of(layer.tokens, run, passage)
    }
  }

  prove every passage: Range {
    if contents.can_deal(layer.tokens, items, items.size, 0, passage) {
      any run: Range {
        spells(layer.tokens, slots, 0, slots.size, run.start, run.end)
          and is_passage_of(layer.tokens, run, passage)
      }
    }
  } by {
    dealt_is_a_run(contents, layer, slots, items, items.size, 0, passage)
  }

  prove every passage: Range, run: Range {
    if spells(layer.tokens, slots, 0, slots.size, run.start, run.end)
        and is_passage_of(layer.tokens, run, passage) {
      contents.is_sequence(layer.tokens, items, passage)
    }
  } by {
    only_tokens_spell(layer.tokens, slots, 0, run.start, run.end)
    run_is_in_one_text(layer, contents.entries, contents.tables, run, passage)
    run_is_dealt(contents, layer, slots, items, items.size, 0, run.start, run.end, passage)
  }
}

proof fn run_is_dealt(
  contents: Contents,
  layer: Tokenization,
  slots: [Slot],
  items: [Item],
  done: Int,
  count: Int,
  start: Size,
  end: Size,
  passage: Range?,
) {
  require contents.are_slots_for(layer, slots, items), 0 <= done <= items.size, count >= 0
  require spells_some(layer.tokens, slots, done, count, start, end)
  require every place in start..end { layer.tokens.get(place) is some(some(_)) }
  require match passage {
    some(range) => start < end and is_passage_of(layer.tokens, Range { start, end }, range)
    none => start == end
  }

  decreases (done, count)
  claim contents.can_deal(layer.tokens, items, done, count, passage)

  tokens = layer.tokens
  if count > 0 {
    if start == end - 1 {
      run_is_dealt(contents, layer, slots, items, done, count - 1, start, end - 1, none)
    } else if tokens[start] is some(first) and tokens[end - 2] is some(previous) {
      earlier = Range { start: first.start, end: previous.end }
      run_is_dealt(contents, layer, slots, items, done, count - 1, start, end - 1, earlier)
    }
  } else if done > 0 {
    spells_one_more(tokens, slots, done, start, end)
    prove every repeats in items[done - 1].min..=items[done - 1].max {
      if spells_some(tokens, slots, done - 1, repeats, start, end) {
        contents.can_deal(tokens, items, done - 1, repeats, passage)
      }
    } by {
      run_is_dealt(contents, layer, slots, items, done - 1, repeats, start, end, passage)
    }
  }
}

proof fn nothing_is_an_empty_run(
  contents: Contents,
  layer: Tokenization,
  slots: [Slot],
  items: [Item],
  done: Int,
  place: Size,
) {
  require contents.are_slots_for(layer, slots, items), 0 <= done <= items.size
  require contents.can_deal(layer.tokens, items, done, 0, none)
  decreases done
  claim spells_some(layer.tokens, slots, done, 0, place, place)

  if done > 0 {
    nothing_is_an_empty_run(contents, layer, slots, items, done - 1, place)
    spells_one_more(layer.tokens, slots, done, place, place)
  }
}

spec fn is_run(tokens: [Range?], slots: [Slot], done: Int, count: Int, passage: Range) -> Bool {
  any run: Range {
    spells_some(tokens, slots, done, count, run.start, run.end)
      and is_passage_of(tokens, run, passage)
  }
}

proof fn dealt_is_a_run(
  contents: Contents,
  layer: Tokenization,
  slots: [Slot],
  items: [Item],
  done: Int,
  count: Int,
  passage: Range,
) {
  require contents.are_slots_for(layer, slots, items), 0 <= done <= items.size, count >= 0
  require contents.can_deal(layer.tokens, items, done, count, passage)
  decreases (done, count)
  claim is_run(layer.tokens, slots, done, count, passage)

  tokens = layer.tokens
  if count > 0 {
    prove every earlier: Range?, last: Range, place: Size {
      if contents.can_deal(tokens, items, done, count - 1, earlier)
          and tokens.get(place) == some(some(last))
          and contents.can_take(tokens, items[done], last)
          and is_joined(earlier, last, passage)
          and (earlier is none
            or (earlier is some(a) and comes_next(contents.entries, tokens, a, last))) {
        is_run(tokens, slots, done, count, passage)
      }
    } by {
      if earlier is some(before) {
        dealt_is_a_run(contents, layer, slots, items, done, count - 1, before)
        prove every run: Range {
          if spells_some(tokens, slots, done, count - 1, run.start, run.end)
              and is_passage_of(tokens, run, before) {
            is_run(tokens, slots, done, count, passage)
          }
        } by {
          if tokens[run.end - 1] is some(previous) {
            next_token_comes_next(
              layer,
              contents.entries,
              contents.tables,
              run.end - 1,
              previous,
              place,
              last,
            )
            longer = Range { start: run.start, end: place + 1 }
            prove spells_some(tokens, slots, done, count, longer.start, longer.end)
              and is_passage_of(tokens, longer, passage)
          }
        }
      } else {
        nothing_is_an_empty_run(contents, layer, slots, items, done, place)
        single = Range { start: place, end: place + 1 }
        prove spells_some(tokens, slots, done, count, single.start, single.end)
          and is_passage_of(tokens, single, passage)
      }
    }
  } else if done > 0 {
    prove every repeats in items[done - 1].min..=items[done - 1].max {
      if contents.can_deal(tokens, items, done - 1, repeats, passage) {
        is_run(tokens, slots, done, count, passage)
      }
    } by {
      dealt_is_a_run(contents, layer, slots, items, done - 1, repeats, passage)
      prove every run: Range {
        if spells_some(tokens, slots, done - 1, repeats, run.start, run.end) {
          spells_some(tokens, slots, done, 0, run.start, run.end)
        }
      } by {
        spells_one_more(tokens, slots, done, run.start, run.end)
      }
    }
  }
}

// The step has the item's hits, or at least those that the sieve accepts.
spec fn Contents.is_step_for(self, tokens: [Range?], step: Step, item: Item, sieve: Sieve) -> Bool {
  step.min == item.min and step.max == item.max and every hit: Range {
    not sieve.admits(hit)
      or @can_take(tokens, item, hit) == match step.hits {
        some(hits) => hits.ranges.has(hit)
        none => tokens.has(hit)
      }
  }
}

spec fn Contents.is_chain_for(
  self,
  tokens: [Range?],
  chain: Chain,
  items: [Item],
  sieve: Sieve,
) -> Bool {
  chain.steps.size == items.size
    and (every at, item in items { @is_step_for(tokens, chain.steps[at], item, sieve) })
    and (every token: Range { chain.spacing.tokens.has(token) == tokens.has(token) })
    and every a: Range, b: Range {
      chain.spacing.leads(a.end, b.start) == comes_next(@entries, tokens, a, b)
    }
}

// The chain matches what the items can take, among the passages that the sieve accepts. It also
// knows which texts have tokens.
spec fn Contents.is_right_about(
  self,
  tokens: [Range?],
  chain: Chain,
  items: [Item],
  sieve: Sieve,
) -> Bool {
  (every passage: Range {
    if sieve.admits(passage) {
      chain.matches(passage) == @can_deal(tokens, items, items.size, 0, passage)
    }
  })
    and every a: Range {
      chain.spacing.has_tokens_around(a) == is_among_tokens(@entries, tokens, a)
    }
}

proof fn steps_spell_items(
  contents: Contents,
  tokens: [Range?],
  chain: Chain,
  items: [Item],
  sieve: Sieve,
  done: Int,
  count: Int,
  passage: Range?,
) {
  require contents.is_chain_for(tokens, chain, items, sieve), 0 <= done <= items.size, count >= 0
  require every part: Range {
    if passage is some(whole) and holds(part, :within, whole) { sieve.admits(part) }
  }

  decreases (done, count)
  claim chain.spells(done, count, passage) == contents.can_deal(tokens, items, done, count, passage)

  if count > 0 and done < items.size {
    prove every earlier: Range?, last: Range {
      if chain.extends(earlier, last, passage) {
        chain.spells(done, count - 1, earlier)
            == contents.can_deal(tokens, items, done, count - 1, earlier)
          and chain.is_hit(chain.steps[done], last) == contents.can_take(tokens, items[done], last)
      }
    } by {
      steps_spell_items(contents, tokens, chain, items, sieve, done, count - 1, earlier)
    }
  } else if count == 0 and done > 0 {
    prove every repeats in items[done - 1].min..=items[done - 1].max {
      chain.spells(done - 1, repeats, passage)
        == contents.can_deal(tokens, items, done - 1, repeats, passage)
    } by {
      steps_spell_items(contents, tokens, chain, items, sieve, done - 1, repeats, passage)
    }
  }
}

proof fn dealing_skips_no_token(
  contents: Contents,
  tokens: [Range?],
  items: [Item],
  done: Int,
  count: Int,
  passage: Range,
  token: Range,
  at: Int,
) {
  require contents.can_deal(tokens, items, done, count, passage), has_offset(passage, at)
  require tokens.has(token), has_offset(token, at)
  decreases (done, count)
  claim contents.is_taken(tokens, items, passage, at)

  if count > 0 {
    prove every earlier: Range {
      if contents.can_deal(tokens, items, done, count - 1, earlier) and has_offset(earlier, at) {
        contents.is_taken(tokens, items, earlier, at)
      }
    } by {
      dealing_skips_no_token(contents, tokens, items, done, count - 1, earlier, token, at)
    }
  } else if 0 < done <= items.size {
    prove every repeats in items[done - 1].min..=items[done - 1].max {
      if contents.can_deal(tokens, items, done - 1, repeats, passage) {
        contents.is_taken(tokens, items, passage, at)
      }
    } by {
      dealing_skips_no_token(contents, tokens, items, done - 1, repeats, passage, token, at)
    }
  }
}

proof fn dealt_is_in_one_text(
  contents: Contents,
  tokens: [Range?],
  items: [Item],
  done: Int,
  count: Int,
  passage: Range,
) {
  require are_end_to_end(contents.entries), contents.can_deal(tokens, items, done, count, passage)
  require every item in items {
    every hit: Range {
      if contents.can_take(tokens, item, hit) { is_in_one_text(contents.entries, hit) }
    }
  }

  decreases (done, count)
  claim is_in_one_text(contents.entries, passage)

  if count > 0 {
    prove every earlier: Range, last: Range {
      if contents.can_deal(tokens, items, done, count - 1, earlier)
          and is_in_one_text(contents.entries, last)
          and is_joined(earlier, last, passage)
          and comes_next(contents.entries, tokens, earlier, last) {
        is_in_one_text(contents.entries, passage)
      }
    } by {
      dealt_is_in_one_text(contents, tokens, items, done, count - 1, earlier)
      texts_are_apart(contents.entries)
    }
  } else if 0 < done <= items.size {
    prove every repeats in items[done - 1].min..=items[done - 1].max {
      if contents.can_deal(tokens, items, done - 1, repeats, passage) {
        is_in_one_text(contents.entries, passage)
      }
    } by {
      dealt_is_in_one_text(contents, tokens, items, done - 1, repeats, passage)
    }
  }
}

spec fn Contents.are_in_texts(self, passages: [Range]) -> Bool {
  every passage in passages { is_in_one_text(@entries, passage) }
}

// A holder is in one text, so a cover in it is among tokens just when its hits are.
proof fn covers_among_tokens(
  contents: Contents,
  name: Text,
  items: Items,
  chain: Chain,
  holders: Holders,
  covers: [Range],
  kept: [Range],
) {
  require are_end_to_end(contents.entries), contents.are_in_texts(holders.passages.ranges())
  require contents.tokenizations.get(name) is some(layer) and every cover: Range {
    kept.has(cover)
      == (covers.has(cover) and is_among_tokens(contents.entries, layer.tokens, cover))
  }

  require contents.tokenizations.get(name) is some(layer) and every hit: Range {
    if holders.inside.admits(hit) {
      chain.matches(hit) == contents.can_deal(layer.tokens, items, items.size, 0, hit)
    }
  }

  require every cover in covers {
    any hit: Range { chain.matches(hit) and holds(hit, :within, cover) }
  }

  require every hit: Range {
    if chain.matches(hit) { stand_in_for(covers, hit, holders.passages.ranges()) }
  }

  claim contents.are_covers(kept, :sequence(name, items), holders)

  layer = contents.tokenizations.get(name) else return
  prove every holder in holders.passages.ranges() {
    every hit: Range, cover: Range {
      if holds(hit, :within, holder) and holds(cover, :within, holder) and covers.has(cover) {
        contents.matches(:sequence(name, items), hit) == (chain.matches(hit) and kept.has(cover))
      }
    }
  } by {
    parts_are_among_tokens(contents.entries, layer.tokens, holder, hit)

    // The cover is a part of the holder too.
    parts_are_among_tokens(contents.entries, layer.tokens, holder, cover)
  }

  prove every holder in holders.passages.ranges() {
    every hit: Range {
      if holds(hit, :within, holder) and contents.matches(:sequence(name, items), hit) {
        chain.matches(hit)
      }
    }
  }
}

// No query matches anything but a passage of one document.
proof fn matches_are_in_one_text(contents: Contents, query: Query, passage: Range) {
  require contents.is_sound(), contents.matches(query, passage)
  claim is_in_one_text(contents.entries, passage)

  match query {
    :sequence(name, items) => if contents.tokenizations.get(name) is some(layer) {
      prove every item in items {
        every hit: Range {
          if contents.can_take(layer.tokens, item, hit) { is_in_one_text(contents.entries, hit) }
        }
      } by {
        if item.target is :hit(inner) and contents.matches(inner, hit) {
          matches_are_in_one_text(contents, inner, hit)
        }
      }

      dealt_is_in_one_text(contents, layer.tokens, items, items.size, 0, passage)
    }
    :filtered(subject, _) => matches_are_in_one_text(contents, subject, passage)
    :either(choices) => {
      prove every choice in choices {
        if contents.matches(choice, passage) { is_in_one_text(contents.entries, passage) }
      } by {
        matches_are_in_one_text(contents, choice, passage)
      }
    }
    else => {}
  }
}
