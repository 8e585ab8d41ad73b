// Finds the passages that a pattern can be divided into, where its steps may take any passages and
// each has to come next after the one before. `sequences` is faster if they only take tokens.
//
// A walk keeps just the offsets that it has got to, which are its marks, and not how it got there.
// So it costs no more when a passage can be divided in many ways.
import ./ranges { Range, RangeSet }
import ./relations { Sieve }
import ./spacing { Spacing }

// One part of a pattern, which takes from `min` to `max` of its hits.
pub data Step {
  hits: RangeSet?,  // With none, they're the tokens.
  min: Size = 1,
  max: Size = 1,
} where min <= max

pub data Chain { spacing: Spacing, steps: List<Step> }

// A walk's first passage starts in `origins`, and none ends after `limit`. Until it takes one, its
// mark is the start of `origins`.
type Course { origins: Range, limit: Size }

pub fn Chain.find_passages(self, sieve: Sieve) -> RangeSet {
  require @steps.any(step => step.min > 0)

  var starts = @steps.flat_map(step => @hits_of(step).map(hit => hit.start))
  starts.sort()
  starts.dedup()

  var found = List<Range>()
  for start in starts {
    origins = Range { start, end: start + 1 }
    for end in @follow(Course { origins, limit: sieve.reach(origins).end }) {
      passage = Range { start, end }
      if sieve.accepts(passage) { found.push(passage) }
    }
  }

  RangeSet.of(found)
}

fn Chain.hits_of(self, step: Step) -> [Range] {
  if step.hits is some(hits) { hits.ranges } else { @spacing.tokens }
}

// Returns the marks that the whole pattern leads to.
fn Chain.follow(self, course: Course) -> List<Size> {
  var marks: List<Size> = [course.origins.start]
  for step in @steps {
    leg = Leg { spacing: @spacing, course, hits: @hits_of(step) }
    marks = leg.take_up_to(step.max - step.min, leg.take_exactly(step.min, marks))
  }

  marks
}

// The part of a walk that crosses one step. Each list of marks is in order.
type Leg { spacing: read Spacing, course: Course, hits: [Range] }

fn Leg.take_exactly(self, count: Size, take marks: List<Size>) -> List<Size> {
  for _ in 0..count {
    if marks.is_empty() { break }
    marks = @take_one(marks)
  }

  marks
}

// A mark is only carried on from when it's first reached, which leaves it the most hits to take.
fn Leg.take_up_to(self, count: Size, take marks: List<Size>) -> List<Size> {
  if count == 0 { return marks }
  var reached = Set.of(marks)
  for _ in 0..count {
    marks = @take_one(marks).filter(mark => not reached.has(mark))
    if marks.is_empty() { break }
    reached.extend(marks)
  }

  reached.keys().sorted()
}

// Each mark carries on from the hit where the one before it stopped, so no hit is looked at twice.
fn Leg.take_one(self, marks: [Size]) -> List<Size> {
  var ends = List<Size>(), at = 0
  for mark in marks {
    stop = @stop_after(mark)
    at = max(at, @hits.partition_point(hit => hit.start < mark))
    while at < @hits.size and @hits[at].start < stop {
      if @hits[at].end <= @course.limit { ends.push(@hits[at].end) }
      at += 1
    }
  }

  ends.sort()
  ends.dedup()
  ends
}

// The next hit has to start at or after the mark, and before the offset that this returns.
fn Leg.stop_after(self, mark: Size) -> Size {
  starts = if mark == @course.origins.start { some(@course.origins) } else { @spacing.after(mark) }
  min(starts?.end else mark, @course.limit)
}
