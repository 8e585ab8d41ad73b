// Guesses what a query will cost, to choose which side of a condition to find first. The hits are
// the same either way, so a bad guess only takes longer.
part of index

// Work is counted in hits listed. Floats keep the largest counts from overflowing.
type Estimate {
  hits: F64,
  // The work of following the query from one place.
  breadth: F64 = 0.0,
  // The work of finding its sequences. Text and spans take as long whenever they're found.
  cost: F64 = 0.0,
}

const work_per_step = 1.0 / 16.0
const widest_narrow_gap = 16.0
const most_work_per_token = 3.0

fn Estimate.is_wide(self) -> Bool { @breadth > widest_narrow_gap }

// Whether to do this much work first, to limit the search for the other query. That may be far
// cheaper than it looks, so no more is staked on it than a few passes over the tokens.
fn Index.is_worth_limiting(self, other: Query, work: F64) -> Bool {
  estimate = @estimate(other)
  estimate.is_wide()
    and work < estimate.cost
    and @contents.tokenizations.any(
      (_, layer) => work <= most_work_per_token * F64(layer.tokens.size)
    )
}

fn Index.estimate(self, query: Query) -> Estimate {
  match query {
    :text(_) => Estimate { hits: F64(next_base(@contents.entries)) }
    :sequence(name, items) => match @contents.tokenizations.get(name) {
      some(tokenization) => @estimate_sequence(tokenization, items)
      none => Estimate { hits: 0.0 }
    }
    :spans(name, _) => Estimate { hits: F64(@contents.span_layers.get(name)?.count() else 0) }
    :filtered(subject, conditions) if conditions.any(condition => is_bound(condition)) => Estimate {
      ..@estimate(subject),
      breadth: 0.0,
    }
    :filtered(subject, _) => @estimate(subject)
    :either(choices) => {
      var total = Estimate { hits: 0.0 }
      for choice in choices {
        estimate = @estimate(choice)
        total.hits += estimate.hits
        total.breadth = max(total.breadth, estimate.breadth)
        total.cost += estimate.cost
      }

      total
    }
  }
}

// A gap with such a condition is already limited, so it doesn't count as wide.
fn is_bound(condition: Condition) -> Bool {
  not condition.is_negated and condition.link is :lies(:within | :strictly_within | :equaling)
}

// A sequence is followed from whichever end can be in fewer places.
fn Index.estimate_sequence(self, tokenization: Tokenization, items: Items) -> Estimate {
  steps = items.map(item => @estimate_item(tokenization, item))
  breadth = steps.sum(step => step.breadth)
  var origins = F64.infinity(), before = 0.0
  for at, step in steps {
    after = breadth - before - step.breadth
    if items[at].min > 0 {
      origins = min(origins, step.hits * (1.0 + min(before, after)))
    }

    before += step.breadth
  }

  hits = origins * (1.0 + breadth)
  Estimate { hits, breadth, cost: hits + steps.sum(step => step.cost) }
}

// The hits are those of one repeat, and the breadth is that of them all.
fn Index.estimate_item(self, tokenization: Tokenization, item: Item) -> Estimate {
  once = match item.target {
    :token(none) => Estimate { hits: F64(tokenization.tokens.size) }
    :token(some(words)) => Estimate { hits: F64(tokenization.count(@normal_forms(words))) }
    :hit(query) => @estimate(query)
  }

  breadth = F64(item.max - item.min) + F64(item.max) * (work_per_step + once.breadth)
  Estimate { ..once, breadth }
}
