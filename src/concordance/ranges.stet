// Ranges of offsets, and sets of them. Every part of a query evaluates to such a set.

// It includes `start` and excludes `end`. Ranges are ordered by start, and then by end.
pub data Range { start: Size, end: Size } where start < end

pub Range is Ordered

pub const everywhere = Range { start: 0, end: Size.largest() }

// Returns where the range would be if all the texts were written backward.
pub fn Range.mirrored(self) -> Range {
  Range { start: Size.largest() - @end, end: Size.largest() - @start }
}

// A search that goes backward through the texts goes forward through their mirror image.
pub type Direction = forward | backward

// Turns a range of the texts into the one that a search in this direction sees, or back again.
pub fn Direction.view(self, range: Range) -> Range {
  if self is :forward { range } else { range.mirrored() }
}

// Whether the passage begins with the part, as a search in this direction sees them.
pub spec fn Direction.opens(self, passage: Range, part: Range) -> Bool {
  @view(part).start == @view(passage).start and @view(part).end <= @view(passage).end
}

// A walk's first passage starts in `origins`, and none ends after `limit`.
pub data Course { origins: Range, limit: Size }

// Whether a walk that has taken this passage is at the offset.
pub spec fn Course.arrives(self, passage: Range?, offset: Int) -> Bool {
  match passage {
    some(taken) =>
      @origins.start <= taken.start < @origins.end and taken.end == offset and offset <= @limit
    none => offset == @origins.start
  }
}

// Whether the whole runs from the start of the earlier range, if any, to the end of the last.
pub spec fn is_joined(earlier: Range?, last: Range, whole: Range?) -> Bool {
  whole is some(range) and range.start == (earlier else last).start and range.end == last.end
}

pub type RangeSet { pub readonly ranges: List<Range> }
  // The ranges are in order, and none is there twice.
  claim every j in 0..@ranges.size {
    every i in 0..j { @ranges[i] < @ranges[j] }
  }

pub fn RangeSet.of(take ranges: List<Range>) -> RangeSet {
  claim every range: Range { result.ranges.has(range) == (old ranges).has(range) }

  ranges.sort()
  ranges.dedup()
  RangeSet { ranges }
}

pub fn RangeSet.has(self, range: Range) -> Bool {
  claim result == @ranges.has(range)

  @ranges.get(@ranges.partition_point(each_range => each_range < range)) == range
}

// Stretches the part to the end of the longest range that starts where it does.
pub fn RangeSet.stretch(self, part: Range) -> Range {
  claim result.start == part.start and part.end <= result.end
  claim every range in @ranges { range.start != part.start or range.end <= result.end }

  last = @ranges.get(@ranges.partition_point(range => range.start <= part.start) - 1) else part
  if last > part { last } else { part }
}

pub fn RangeSet.mirrored(self) -> RangeSet {
  claim every range: Range { result.ranges.has(range.mirrored()) == @ranges.has(range) }

  RangeSet.of(mirror_all(@ranges))
}

pub fn mirror_all(ranges: [Range]) -> List<Range> {
  claim result.size == ranges.size
    and every at in 0..ranges.size { result[at] == ranges[ranges.size - 1 - at].mirrored() }
  claim every range: Range { result.has(range.mirrored()) == ranges.has(range) }

  List.filled_by(ranges.size, at => ranges[ranges.size - 1 - at].mirrored())
}

test "a set is in order, and has no repeats" {
  short = Range { start: 0, end: 2 }
  long = Range { start: 0, end: 9 }
  later = Range { start: 1, end: 2 }
  set = RangeSet.of([later, long, later, short])
  expect set.ranges == [short, long, later]
  expect set.has(long) and not set.has(Range { start: 0, end: 3 })
}
