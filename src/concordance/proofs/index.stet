// Lemmas that join the parts of a search.
part of index

spec fn Contents.stands_for(self, tokens: [Range?], slot: Slot, item: Item) -> Bool {
  slot.min == item.min and slot.max == item.max and every place: Int {
    fits(tokens, slot, place) == (tokens.get(place) is some(some(token)) and @can_take(item, token))
  }
}

proof fn slots_spell_items(
  contents: Contents,
  tokens: [Range?],
  slots: [Slot],
  items: [Item],
  first: Int,
  start: Int,
  end: Int,
) {
  require slots.size == items.size, 0 <= first <= items.size
  require every i in 0..items.size { contents.stands_for(tokens, slots[i], items[i]) }
  decreases items.size - first
  claim spells(tokens, slots, first, slots.size, start, end)
    == contents.can_deal(tokens, items, first, start, end)

  if first < items.size {
    prove every middle: Int {
      spells(tokens, slots, first + 1, slots.size, middle, end)
        == contents.can_deal(tokens, items, first + 1, middle, end)
    } by {
      slots_spell_items(contents, tokens, slots, items, first + 1, middle, end)
    }
  }
}

proof fn only_tokens_are_dealt(
  contents: Contents,
  tokens: [Range?],
  items: [Item],
  first: Int,
  start: Int,
  end: Int,
) {
  require contents.can_deal(tokens, items, first, start, end)
  decreases items.size - first
  claim every place in start..end { tokens.get(place) is some(some(_)) }

  if 0 <= first < items.size {
    prove every middle: Int {
      if contents.can_deal(tokens, items, first + 1, middle, end) {
        every place in middle..end { tokens.get(place) is some(some(_)) }
      }
    } by {
      only_tokens_are_dealt(contents, tokens, items, first + 1, middle, end)
    }
  }
}

// No query matches anything but a passage of one document.
proof fn matches_are_in_one_text(contents: Contents, query: Query, passage: Range) {
  require contents.is_sound(), contents.matches(query, passage)
  claim is_in_one_text(contents.entries, passage)

  match query {
    :sequence(name, items) => if contents.tokenizations.get(name) is some(layer) {
      prove every run: Range {
        if contents.can_deal(layer.tokens, items, 0, run.start, run.end)
            and is_passage_of(layer.tokens, run, passage) {
          is_in_one_text(contents.entries, passage)
        }
      } by {
        only_tokens_are_dealt(contents, layer.tokens, items, 0, run.start, run.end)
        run_is_in_one_text(layer, contents.entries, contents.tables, run, passage)
      }
    }
    :filtered(subject, _) => matches_are_in_one_text(contents, subject, passage)
    :either(choices) => {
      prove every choice in choices {
        if contents.matches(choice, passage) { is_in_one_text(contents.entries, passage) }
      } by {
        matches_are_in_one_text(contents, choice, passage)
      }
    }
    else => {}
  }
}
