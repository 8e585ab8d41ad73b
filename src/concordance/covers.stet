// Finds out which passages contain a hit of a pattern, without listing the hits.
//
// The passages that are asked about are the *holders*, and a *cover* is a range that has a hit in
// it. One cover can stand in for all the hits that start between two holders' starts, so one walk
// does for them all. A backward walk sees the mirror image of each range.
//
// This file chooses the walks, for any pattern. The files in covers/ apply that to each kind.
import ./ranges { Course, Direction, Range, RangeSet, everywhere }
import ./relations { Sieve, TwoWaySet, holds }

pub trait Pattern {
  spec has_hit(self, hit: Range) -> Bool

  // Of the hits that keep to the course, returns where the first ends.
  earliest_end(self, course: Course) -> Size?
    claim if result is some(end) {
      any hit: Range {
        @has_hit(hit) and course.origins.start <= hit.start and hit.end == end
      }
    }
    claim every hit: Range {
      if @has_hit(hit) and holds(hit, :starting_in, course.origins) and hit.end <= course.limit {
        result is some(end) and end <= hit.end
      }
    }
}

pub type Holders { pub readonly passages: TwoWaySet, pub readonly inside: Sieve }
  claim every a: Range {
    @inside.admits(a) == any holder in @passages.ranges() { holds(a, :within, holder) }
  }

pub fn Holders.new(candidates: RangeSet) -> Holders {
  claim result.passages.ranges() == candidates.ranges

  passages = TwoWaySet.new(copy candidates)
  Holders { inside: Sieve.of(passages.inside()), passages }
}

// Each holder that contains the hit contains a cover, and strictly if it does the hit.
pub spec fn stand_in_for(covers: [Range], hit: Range, holders: [Range]) -> Bool {
  every holder in holders {
    if holds(hit, :within, holder) {
      any cover in covers {
        holds(cover, :within, holder) and (cover != holder or hit == holder)
      }
    }
  }
}

// Returns the covers as they are in the texts, given each offset where a hit might start.
pub fn Holders.find_covers<P: Pattern>(
  self,
  pattern: P,
  direction: Direction,
  starts: [Size],
) -> RangeSet {
  proved require every hit: Range {
    if pattern.has_hit(hit) { starts.has(hit.start) }
  }

  claim every cover in result.ranges {
    any hit: Range {
      pattern.has_hit(hit) and holds(direction.view(hit), :within, cover)
    }
  }

  claim every hit: Range {
    if pattern.has_hit(direction.view(hit)) { stand_in_for(result.ranges, hit, @passages.ranges()) }
  }

  // Going from the last start to the first, no walk has to pass the end of the cover before.
  in_order = starts.sorted()
  var covers = List<Range>(), done = everywhere.end, limit = everywhere.end
  for at, start in reverse in_order {
    invariant every cover in covers {
      any hit: Range {
        pattern.has_hit(hit) and holds(direction.view(hit), :within, cover)
      }
    }

    invariant limit == everywhere.end or any cover in covers {
      done <= direction.view(cover).start and direction.view(cover).end <= limit
    }

    invariant every hit: Range {
      if pattern.has_hit(hit) and (hit.start >= done or in_order[at..].has(hit.start)) {
        stand_in_for(covers, direction.view(hit), @passages.ranges())
      }
    }

    if start >= done { continue }
    course = @course_from(start, direction)
    done = course.origins.start
    if pattern.earliest_end(Course { ..course, limit: min(course.limit, limit) }) is some(end) {
      covers.push(direction.view(Range { start: done, end }))
      limit = end
    }
  }

  RangeSet.of(covers)
}

// The origins are this start, and all those before it that no holder can tell from it.
fn Holders.course_from(self, start: Size, direction: Direction) -> Course {
  proved require start < everywhere.end
  claim result.origins.end == start + 1
  claim every holder in @passages.ranges() {
    seen = direction.view(holder)
    (if seen.start < start { seen.start < result.origins.start })
      and (if seen.start == start { result.origins.start == start })
      and if seen.start <= start { seen.end <= result.limit }
  }

  ranges = @passages.view(direction).ranges
  nearest = ranges.get(ranges.partition_point(holder => holder.start <= start) - 1)
  first = if nearest is some(holder) { min(holder.start + 1, start) } else { 0 }
  Course { origins: Range { start: first, end: start + 1 }, limit: @limit_from(first, direction) }
}

// No holder that has started by this offset ends after the one that this returns.
fn Holders.limit_from(self, start: Size, direction: Direction) -> Size {
  proved require start < everywhere.end
  claim every holder in @passages.ranges() {
    if direction.view(holder).start <= start { direction.view(holder).end <= result }
  }

  byte = direction.view(Range { start, end: start + 1 })
  reach = @inside.reach(byte, direction)
  prove every holder in @passages.ranges() {
    if direction.view(holder).start <= start < direction.view(holder).end {
      direction.view(holder).end <= direction.view(reach).end
    }
  } by {
    rest = direction.view(Range { start, end: direction.view(holder).end })
    prove holds(rest, :within, holder)
  }

  direction.view(reach).end
}
