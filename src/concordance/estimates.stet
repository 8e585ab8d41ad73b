// Guesses what a query will cost, from how common its words and spans are. plans.stet decides what
// to do about it.
part of index

// Work is counted in hits listed. Floats keep the largest counts from overflowing.
type Estimate {
  hits: F64,
  // The work of following the query from one place.
  breadth: F64 = 0.0,
  // The work of finding its sequences. Text and spans take as long whenever they're found.
  cost: F64 = 0.0,
}

// Passing a token is much less work than listing a hit, but it isn't free. The figure is rough. It
// makes a fixed count such as `_{5000}` wide, though that has only one hit from each place.
const work_per_step = 1.0 / 16.0

fn Index.estimate(self, query: Query) -> Estimate {
  match query {
    :text(_) => Estimate { hits: F64(next_base(@contents.entries)) }
    :sequence(name, items) => match @contents.tokenizations.get(name) {
      some(tokenization) => @estimate_sequence(tokenization, items)
      none => Estimate { hits: 0.0 }
    }
    :spans(name, _) => Estimate { hits: F64(@contents.span_layers.get(name)?.count() else 0) }
    // A gap that has to lie in something is already limited, so it doesn't count as wide.
    :filtered(subject, conditions) if has_bound(conditions) => Estimate {
      ..@estimate(subject),
      breadth: 0.0,
    }
    :filtered(subject, _) => @estimate(subject)
    :either(choices) => {
      var total = Estimate { hits: 0.0 }
      for choice in choices {
        estimate = @estimate(choice)
        total.hits += estimate.hits
        total.breadth = max(total.breadth, estimate.breadth)
        total.cost += estimate.cost
      }

      total
    }
  }
}

fn has_bound(conditions: [Condition]) -> Bool {
  conditions.any(each => each.link is :lies(relation) and is_bound(relation, each.is_negated))
}

// A sequence is followed from whichever end can be in fewer places.
fn Index.estimate_sequence(self, tokenization: Tokenization, items: Items) -> Estimate {
  steps = items.map(item => @estimate_item(tokenization, item))
  breadth = steps.sum(step => step.breadth)
  var origins = F64.infinity(), before = 0.0
  for at, step in steps {
    after = breadth - before - step.breadth
    if items[at].min > 0 {
      origins = min(origins, step.hits * (1.0 + min(before, after)))
    }

    before += step.breadth
  }

  hits = origins * (1.0 + breadth)
  Estimate { hits, breadth, cost: hits + steps.sum(step => step.cost) }
}

// The hits are those of one repeat, and the breadth is that of them all.
fn Index.estimate_item(self, tokenization: Tokenization, item: Item) -> Estimate {
  once = match item.target {
    :token(none) => Estimate { hits: F64(tokenization.tokens.size) }
    :token(some(words)) => Estimate { hits: F64(tokenization.count(@normal_forms(words))) }
    :hit(query) => @estimate(query)
  }

  breadth = F64(item.max - item.min) + F64(item.max) * (work_per_step + once.breadth)
  Estimate { ..once, breadth }
}
