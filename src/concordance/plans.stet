// Decides which side of each condition a search finds first. The hits are the same either way, so a
// bad plan only takes more time and memory.
//
// One side is the *candidates* that the condition tests, and the other is the query after its
// relation. In `<s> containing "cat"`, the sentences are the candidates. Whichever side is found
// first limits the search for the second, so a wide gap should come second.
part of index

type Plan =
  | other_first              // List all the other query's hits, and sift the candidates by them.
  | candidates_first(Scope)  // List the candidates, and look for the other query only in them.

// What's needed of the other query, once the candidates are known.
type Scope =
  | equal_hits  // Its hits that equal a candidate.
  | inner_hits  // Its hits that lie in a candidate.
  | covers      // Just enough to tell which candidates contain a hit.

// Whether the scope has all that a candidate can be linked to.
spec fn Scope.suits(self, link: Link) -> Bool {
  match self {
    :equal_hits => link is :lies(:equaling)
    :inner_hits | :covers => link is :lies(:containing | :strictly_containing)
  }
}

// Plans a condition whose candidates are the hits of a query.
fn Index.plan_for_hits(self, subject: Query, condition: Condition) -> Plan {
  claim if result is :candidates_first(scope) { scope.suits(condition.link) }

  match condition.link {
    :lies(:containing | :strictly_containing) =>
      :candidates_first(if @estimate(condition.other).is_wide() { :covers } else { :inner_hits })

    // Either side of `equaling` can limit the other. Spans are the cheapest to find.
    :lies(:equaling) if subject is :spans(_, _) => :candidates_first(:equal_hits)
    :lies(:equaling) if @is_worth_limiting(condition.other, @estimate(subject).cost) =>
      :candidates_first(:equal_hits)
    else => :other_first
  }
}

// Plans a condition whose candidates are the tokens that one step can take. A walk tests each token
// as it comes to it, so listing them first is extra work, which only a wide gap can repay.
fn Index.plan_for_tokens(self, count: Size, condition: Condition) -> Plan {
  claim if result is :candidates_first(scope) { scope.suits(condition.link) }

  scope: Scope = match condition.link {
    :lies(:containing | :strictly_containing) => :covers
    :lies(:equaling) => :equal_hits
    else => return :other_first
  }

  if @is_worth_limiting(condition.other, F64(count)) {
    :candidates_first(scope)
  } else {
    :other_first
  }
}

// Up to this breadth, a query only has a few hits from each place, so listing them stays cheap. The
// figure is rough. It's meant to leave gaps of a few words alone, such as `_{0,10}`.
const widest_narrow_gap = 16.0

fn Estimate.is_wide(self) -> Bool { @breadth > widest_narrow_gap }

// A wide gap may be far cheaper than it looks, and the work of limiting it is then wasted. So no
// more is staked on it than a few passes over the tokens. The figure is rough too. It's enough to
// list every token, as `w[_]` does.
const most_work_per_token = 3.0

// Whether to do this much work first, to limit the search for the other query.
fn Index.is_worth_limiting(self, other: Query, work: F64) -> Bool {
  estimate = @estimate(other)
  estimate.is_wide()
    and work < estimate.cost
    and @contents.tokenizations.any(
      (_, layer) => work <= most_work_per_token * F64(layer.tokens.size)
    )
}
