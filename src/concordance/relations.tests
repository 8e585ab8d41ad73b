fn set_of(pairs: [(Size, Size)]) -> RangeSet {
  RangeSet.of(pairs.map(((start, end)) => Range { start, end }))
}

fn select(
  candidates: RangeSet,
  relation: Relation,
  is_negated: Bool,
  others: RangeSet,
) -> RangeSet {
  Filter.new(relation, is_negated, others).select(candidates)
}

test "each relation keeps the right ranges, and its negation keeps the rest" {
  (relation, expected) = each<(Relation, List<(Size, Size)>)>(
    (:within, [(4, 6), (4, 8)]),
    (:strictly_within, [(4, 6)]),
    (:containing, [(3, 8), (4, 8)]),
    (:strictly_containing, [(3, 8)]),
    (:overlapping, [(3, 5), (3, 8), (4, 6), (4, 8), (7, 9)]),
    (:equaling, [(4, 8)]),
    (:starting_in, [(4, 6), (4, 8), (7, 9)]),
    (:ending_in, [(3, 5), (3, 8), (4, 6), (4, 8)]),
  )

  candidates = set_of([(0, 4), (3, 5), (3, 8), (4, 6), (4, 8), (7, 9), (8, 9)])
  kept = set_of(expected)
  expect select(candidates, relation, false, set_of([(4, 8)])) == kept
  expect select(candidates, relation, true, set_of([(4, 8)])).ranges
    == candidates.ranges.filter(range => not kept.has(range))
}

test "an outer range isn't hidden by those nested in it, nor an inner one by those around it" {
  nested = set_of([(0, 20), (1, 19), (2, 3), (4, 5)])
  expect select(set_of([(10, 20)]), :within, false, nested).ranges.size == 1
  expect select(set_of([(0, 3)]), :containing, false, nested).ranges.size == 1
}

test "two neighbors don't contain what lies across them" {
  expect select(set_of([(2, 6)]), :within, false, set_of([(0, 4), (4, 8)])).ranges == []
}

test "nothing relates to an empty set" (relation: Relation) {
  expect select(set_of([(0, 1)]), relation, false, set_of([])) == set_of([])
  expect select(set_of([(0, 1)]), relation, true, set_of([])) == set_of([(0, 1)])
}
