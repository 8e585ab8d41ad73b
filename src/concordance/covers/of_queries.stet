// Finds covers for a whole query, as covers.stet describes them.
part of index

// No holder can tell these from the query's hits, by whether it contains one.
spec fn Contents.are_covers(self, covers: [Range], query: Query, holders: Holders) -> Bool {
  (every cover in covers {
    if holders.inside.admits(cover) {
      any hit: Range { @matches(query, hit) and holds(hit, :within, cover) }
    }
  })
    and every hit: Range {
      if @matches(query, hit) { stand_in_for(covers, hit, holders.passages.ranges()) }
    }
}

fn Index.find_covers(self, query: Query, holders: Holders) -> RangeSet fails UnknownLayer {
  proved require @contents.are_in_texts(holders.passages.ranges())
  claim succeeds == @contents.knows(query)
  claim if succeeds { @contents.are_covers(result.ranges, query, holders) }

  match query {
    :sequence(name, items) => @cover_sequence(name, items, holders)
    :either(choices) => @cover_either(choices, holders)
    :text(_) | :spans(_, _) | :filtered(_, _) => @find(query, holders.inside)
  }
}

fn Index.cover_sequence(self, name: Text, items: Items, holders: Holders) -> RangeSet
    fails UnknownLayer {
  proved require @contents.are_in_texts(holders.passages.ranges())
  claim succeeds == @contents.knows(:sequence(name, items))
  claim if succeeds {
    @contents.are_covers(result.ranges, :sequence(name, items), holders)
  }

  tokenization = @tokenization(name)
  match @matcher_for(tokenization, items, holders.inside) {
    :runs(slots) => sequences.find_covers(tokenization.tokens, slots, holders)
    :chain(chain) => {
      covers = chain.find_covers(holders)
      kept = chain.spacing.among_tokens().select(covers)
      proof covers_among_tokens(@contents, name, items, chain, holders, covers.ranges, kept.ranges)
      kept
    }
  }
}

fn Index.cover_either(self, choices: List<Query>, holders: Holders) -> RangeSet fails UnknownLayer {
  proved require @contents.are_in_texts(holders.passages.ranges())
  claim succeeds == @contents.knows(:either(choices))
  claim if succeeds {
    @contents.are_covers(result.ranges, :either(choices), holders)
  }

  var covers = List<Range>()
  for at, choice in choices {
    invariant every cover in covers {
      if holders.inside.admits(cover) {
        any hit: Range {
          @contents.matches(:either(choices), hit) and holds(hit, :within, cover)
        }
      }
    }

    invariant every done in choices[..at] {
      every hit: Range {
        if @contents.matches(done, hit) { stand_in_for(covers, hit, holders.passages.ranges()) }
      }
    }

    covers.extend(@find_covers(choice, holders).ranges)
  }

  found = RangeSet.of(covers)
  prove every choice in choices {
    every hit: Range {
      if @contents.matches(choice, hit) {
        stand_in_for(found.ranges, hit, holders.passages.ranges())
      }
    }
  }

  found
}
