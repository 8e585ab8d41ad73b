// How passages relate across layers. Only positions count, so layers needn't agree on boundaries.
import ./ranges { Direction, Range, RangeSet, everywhere }

pub type Relation =
  | within
  | strictly_within
  | containing
  | strictly_containing
  | overlapping
  | equaling
  // Queries have no words for these two. They're how a filter tests what comes next.
  | starting_in
  | ending_in

// What "a RELATION b" means.
pub spec fn holds(a: Range, relation: Relation, b: Range) -> Bool {
  match relation {
    :within => b.start <= a.start and a.end <= b.end
    :strictly_within => b.start <= a.start and a.end <= b.end and a != b
    :containing => a.start <= b.start and b.end <= a.end
    :strictly_containing => a.start <= b.start and b.end <= a.end and a != b
    :overlapping => a.start < b.end and b.start < a.end
    :equaling => a == b
    :starting_in => b.start <= a.start < b.end
    :ending_in => b.start < a.end <= b.end
  }
}

pub spec fn has_offset(range: Range, offset: Int) -> Bool { range.start <= offset < range.end }

// The relations mean what a reader would expect, in terms of the bytes that two passages share.
pub proof fn relations_follow_bytes(a: Range, b: Range) {
  claim holds(a, :within, b) == every at: Int {
    if has_offset(a, at) { has_offset(b, at) }
  }

  claim holds(a, :overlapping, b) == any at: Int { has_offset(a, at) and has_offset(b, at) }
  claim holds(a, :containing, b) == holds(b, :within, a)

  prove has_offset(a, a.start) and has_offset(a, a.end - 1) and has_offset(b, b.start)
}

// Whether all that passes this test against a set has to lie within a range of that set.
pub fn is_bound(relation: Relation, is_negated: Bool) -> Bool {
  not is_negated and relation is :within | :strictly_within | :equaling
}

pub type Filter =
  // Accepts a range that has the relation to any range of a set, or if it's negated, to none.
  | relating(relation: Relation, is_negated: Bool, others: Frozen<Lookup>)
  // Accepts just the ranges of a set. Either end of one then says how far off the other can be.
  | one_of(TwoWaySet)

pub fn Filter.new(relation: Relation, is_negated: Bool, take others: RangeSet) -> Filter {
  claim every a: Range {
    result.admits(a) == (is_negated != any b in (old others).ranges { holds(a, relation, b) })
  }

  if relation is :equaling and not is_negated {
    :one_of(TwoWaySet.new(others))
  } else {
    :relating(relation, is_negated, Frozen.of(Lookup.new(others)))
  }
}

// What a scan of the whole set would answer.
pub spec fn Filter.admits(self, a: Range) -> Bool {
  match self {
    :relating(relation, is_negated, others) => is_negated
      != any b in others.set.ranges { holds(a, relation, b) }
    :one_of(set) => set.ranges().has(a)
  }
}

pub fn Filter.accepts(self, range: Range) -> Bool {
  claim result == @admits(range)

  match self {
    :relating(relation, is_negated, others) => others.relates(range, relation) != is_negated
    :one_of(set) => set.view(:forward).has(range)
  }
}

pub fn Filter.select(self, candidates: RangeSet) -> RangeSet {
  claim every a: Range {
    result.ranges.has(a) == (candidates.ranges.has(a) and @admits(a))
  }

  RangeSet.of(candidates.ranges.filter(range => @accepts(range)))
}

// Returns a range that holds everything that begins with the token, and that the filter accepts.
fn Filter.reach(self, token: Range, direction: Direction) -> Range {
  claim holds(token, :within, result)
  claim every a: Range {
    if @admits(a) and direction.opens(a, token) { holds(a, :within, result) }
  }

  match self {
    :relating(relation, is_negated, others) if is_bound(relation, is_negated) => others.hull(token)
    :relating(_, _, _) => everywhere
    :one_of(set) => direction.view(set.view(direction).stretch(direction.view(token)))
  }
}

// Returns a filter that accepts each part of what this one does, or none if that could be anything.
fn Filter.for_parts(self) -> Filter? {
  claim every whole: Range, part: Range {
    if result is some(filter) and @admits(whole) and holds(part, :within, whole) {
      filter.admits(part)
    }
  }

  match self {
    :relating(relation, is_negated, others) if is_bound(relation, is_negated) =>
      Filter.relating(:within, false, others)
    :relating(_, _, _) => none
    :one_of(set) => set.inside()
  }
}

// Accepts a range that passes each of its filters. The parts of a query share them.
pub type Sieve { filters: List<Frozen<Filter>> }

pub spec fn Sieve.admits(self, a: Range) -> Bool {
  every filter in @filters { filter.admits(a) }
}

pub fn Sieve.new() -> Sieve {
  claim every a: Range { result.admits(a) }

  Sieve { filters: [] }
}

pub fn Sieve.of(take filter: Filter) -> Sieve {
  claim every a: Range { result.admits(a) == (old filter).admits(a) }

  Sieve { filters: [Frozen.of(filter)] }
}

pub fn Sieve.add(edit self, take filter: Filter) {
  claim every a: Range {
    @admits(a) == ((old self).admits(a) and (old filter).admits(a))
  }

  @filters.push(Frozen.of(filter))
}

pub fn Sieve.accepts(self, range: Range) -> Bool {
  claim result == @admits(range)

  @filters.all(filter => filter.accepts(range))
}

pub fn Sieve.select(self, take candidates: RangeSet) -> RangeSet {
  claim every a: Range {
    result.ranges.has(a) == ((old candidates).ranges.has(a) and @admits(a))
  }

  for filter in @filters { candidates = filter.select(candidates) }
  candidates
}

// Returns how far a passage can stretch from this token, and still be accepted.
pub fn Sieve.reach(self, token: Range, direction: Direction) -> Range {
  claim holds(token, :within, result)
  claim every a: Range {
    if @admits(a) and direction.opens(a, token) { holds(a, :within, result) }
  }

  var common = everywhere
  for filter in @filters {
    reach = filter.reach(token, direction)
    common = Range { start: max(common.start, reach.start), end: min(common.end, reach.end) }
  }

  common
}

// Returns a sieve for the parts of a passage, which have to lie in whatever has to hold the whole.
pub fn Sieve.for_parts(self) -> Sieve {
  claim every whole: Range, part: Range {
    if @admits(whole) and holds(part, :within, whole) { result.admits(part) }
  }

  Sieve { filters: @filters.filter_map(filter => some(Frozen.of(try filter.for_parts()))) }
}

// A set that can be searched in either direction. Going backward takes a sorted mirror image, which
// most sets do without.
pub type TwoWaySet { lookup: Frozen<Lookup>, mirror: RangeSet }
  claim every a: Range {
    @mirror.ranges.has(a.mirrored()) == @lookup.set.ranges.has(a)
  }

pub spec fn TwoWaySet.ranges(self) -> [Range] { @lookup.set.ranges }

pub fn TwoWaySet.new(take set: RangeSet) -> TwoWaySet {
  claim result.ranges() == (old set).ranges

  TwoWaySet { mirror: set.mirrored(), lookup: Frozen.of(Lookup.new(set)) }
}

// Returns the set as a search in this direction sees it.
pub fn TwoWaySet.view(self, direction: Direction) -> read RangeSet {
  claim every a: Range { result.ranges.has(direction.view(a)) == @ranges().has(a) }

  if direction is :forward { @lookup.set } else { @mirror }
}

// Accepts what lies within a range of the set.
pub fn TwoWaySet.inside(self) -> Filter {
  claim every a: Range {
    result.admits(a) == any b in @ranges() { holds(a, :within, b) }
  }

  :relating(:within, false, @lookup)
}

// Answers each question about a set by binary search, however its ranges nest or cross.
type Lookup {
  set: RangeSet,
  // At i, the position of the range that ends last among those up to i.
  last_ending: List<Size>,
  // At i, the position of the range that ends first among those from i on.
  first_ending: List<Size>,
}
  claim @last_ending.size == @set.ranges.size and @first_ending.size == @set.ranges.size
  claim every i in 0..@set.ranges.size { ends_last(@set.ranges, @last_ending[i], i) }
  claim every i in 0..@set.ranges.size { ends_first(@set.ranges, @first_ending[i], i) }

spec fn ends_last(ranges: [Range], best: Int, up_to: Int) -> Bool {
  0 <= best <= up_to < ranges.size and every i in 0..=up_to { ranges[i].end <= ranges[best].end }
}

spec fn ends_first(ranges: [Range], best: Int, first: Int) -> Bool {
  0 <= first <= best < ranges.size
    and every i in first..ranges.size { ranges[best].end <= ranges[i].end }
}

fn Lookup.new(take set: RangeSet) -> Lookup {
  claim result.set == old set

  Lookup {
    last_ending: find_last_ending(set.ranges),
    first_ending: find_first_ending(set.ranges),
    set,
  }
}

fn find_last_ending(ranges: [Range]) -> List<Size> {
  claim result.size == ranges.size
  claim every i in 0..ranges.size { ends_last(ranges, result[i], i) }

  var best = List.filled(ranges.size, Size(0))
  for at in 1..ranges.size {
    best[at] = if ranges[at].end > ranges[best[at - 1]].end { at } else { best[at - 1] }
  }

  best
}

fn find_first_ending(ranges: [Range]) -> List<Size> {
  claim result.size == ranges.size
  claim every i in 0..ranges.size { ends_first(ranges, result[i], i) }

  var best = List.filled(ranges.size, Size(0))
  for at in reverse 0..ranges.size {
    is_best = at == ranges.size - 1 or ranges[at].end < ranges[best[at + 1]].end
    best[at] = if is_best { at } else { best[at + 1] }
  }

  best
}

fn Lookup.relates(self, a: Range, relation: Relation) -> Bool {
  claim result == any b in @set.ranges { holds(a, relation, b) }

  match relation {
    :within => @has_around(a.start, a.end)
    :strictly_within => @has_around(a.start - 1, a.end) or @has_around(a.start, a.end + 1)
    :containing => @has_between(a.start, a.end)
    :strictly_containing => @has_between(a.start + 1, a.end) or @has_between(a.start, a.end - 1)
    :overlapping => @has_around(a.end - 1, a.start + 1)
    :equaling => @set.has(a)
    :starting_in => @has_around(a.start, a.start + 1)
    :ending_in => @has_around(a.end - 1, a.end)
  }
}

fn Lookup.has_around(self, start: Int, end: Int) -> Bool {
  claim result == any b in @set.ranges { b.start <= start and end <= b.end }

  count = @set.ranges.partition_point(b => b.start <= start)
  count > 0 and end <= @set.ranges[@last_ending[count - 1]].end
}

// Returns a range that holds `a`, and each range of the set that `a` lies in.
fn Lookup.hull(self, a: Range) -> Range {
  claim holds(a, :within, result)
  claim every b in @set.ranges {
    if holds(a, :within, b) { holds(b, :within, result) }
  }

  first = @last_ending.partition_point(best => @set.ranges[best].end < a.end)
  count = @set.ranges.partition_point(b => b.start <= a.start)
  if first >= count { return a }
  Range { start: @set.ranges[first].start, end: @set.ranges[@last_ending[count - 1]].end }
}

fn Lookup.has_between(self, start: Int, end: Int) -> Bool {
  claim result == any b in @set.ranges { start <= b.start and b.end <= end }

  first = @set.ranges.partition_point(b => b.start < start)
  first < @set.ranges.size and @set.ranges[@first_ending[first]].end <= end
}
