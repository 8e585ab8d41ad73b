// What a query means, as README.md gives it. This only reads the texts, and where the tokens and
// spans are. A full scan would ask it of every passage.
part of index

pub spec fn Contents.matches(self, query: Query, passage: Range) -> Bool {
  match query {
    :text(text) => any entry in @entries {
      is_match(
        @tables,
        entry.text,
        passage.start - entry.base,
        passage.end - entry.base,
        @tables.normal_form(text),
      )
    }
    :sequence(name, items) => @tokenizations.get(name) is some(layer) and any run: Range {
      @can_deal(layer.tokens, items, 0, run.start, run.end)
        and is_passage_of(layer.tokens, run, passage)
    }
    :spans(name, labels) => @span_layers.get(name) is some(layer) and any label: Text {
      layer.has(label, passage) and match labels {
        some(wanted) => any each in wanted { @tables.normal_form(each) == label }
        none => true
      }
    }
    :filtered(subject, conditions) => @matches(subject, passage)
      and every condition in conditions { @meets(condition, passage) }
    :either(choices) => any choice in choices { @matches(choice, passage) }
  }
}

spec fn Contents.has_just(self, found: RangeSet, query: Query) -> Bool {
  every passage: Range { found.ranges.has(passage) == @matches(query, passage) }
}

spec fn Contents.meets(self, condition: Condition, passage: Range) -> Bool {
  condition.is_negated != any other: Range {
    @matches(condition.other, other) and holds(passage, condition.relation, other)
  }
}

// Whether the tokens from `start` to `end` can be dealt out, in order, to the items from `first`
// on.
spec fn Contents.can_deal(
  self,
  tokens: [Range?],
  items: [Item],
  first: Int,
  start: Int,
  end: Int,
) -> Bool {
  if not (0 <= first < items.size) { return start == end }
  any middle: Int {
    items[first].min <= middle - start <= items[first].max
      and (every place in start..middle {
        tokens.get(place) is some(some(token)) and @can_take(items[first], token)
      })
      and @can_deal(tokens, items, first + 1, middle, end)
  }
}

spec fn Contents.can_take(self, item: Item, token: Range) -> Bool {
  (every condition in item.conditions { @meets(condition, token) }) and match item.words {
    some(words) => any word in words {
      @tables.normal_form(word) == @tables.normal_form(text_at(@entries, token))
    }
    none => true
  }
}

// Whether some document has each layer that the query names.
pub spec fn Contents.knows(self, query: Query) -> Bool {
  match query {
    :text(_) => true
    :sequence(name, items) => @tokenizations.has(name) and every item in items {
      every condition in item.conditions { @knows(condition.other) }
    }
    :spans(name, _) => @span_layers.has(name)
    :filtered(subject, conditions) => @knows(subject)
      and every condition in conditions { @knows(condition.other) }
    :either(choices) => every choice in choices { @knows(choice) }
  }
}
