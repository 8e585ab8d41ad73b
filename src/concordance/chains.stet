// Finds the passages that a pattern can be divided into, where its steps may take any passages and
// each has to come next after the one before. `sequences` is faster if they only take tokens.
//
// A walk keeps just the offsets that it has got to, which are its marks, and not how it got there.
// So it costs no more when a passage can be divided in many ways. Walks only go forward, and a
// search goes backward by walking the pattern's mirror image.
import ./ranges { Range, RangeSet, everywhere }
import ./relations { Sieve }
import ./spacing { Spacing }

// One part of a pattern, which takes from `min` to `max` of its hits.
pub data Step {
  hits: RangeSet?,  // With none, they're the tokens.
  min: Size = 1,
  max: Size = 1,
} where min <= max

pub data Chain { spacing: Spacing, steps: List<Step> }

// A walk's first passage starts in `origins`, and none ends after `limit`. Until it takes one, its
// mark is the start of `origins`.
type Course { origins: Range, limit: Size }

type Side = front | mirror

// Turns a range of the texts into one of this side, or back again.
fn Side.view(self, range: Range) -> Range {
  if self is :front { range } else { range.mirrored() }
}

// Walks from each place where a passage might start, or where it might end if those are fewer.
pub fn Chain.find_passages(self, sieve: Sieve) -> RangeSet {
  require @steps.any(step => step.min > 0)

  mirror = @mirrored()
  (firsts, lasts) = (mirror.mirrored_last_bytes(), @mirrored_last_bytes())
  if firsts.size <= lasts.size {
    @find_from(firsts, :front, sieve)
  } else {
    mirror.find_from(lasts, :mirror, sieve)
  }
}

fn Chain.mirrored(self) -> Chain {
  steps = List.filled_by(@steps.size, at => @steps[@steps.size - 1 - at].mirrored())
  Chain { spacing: @spacing.mirrored(), steps }
}

fn Step.mirrored(self) -> Step {
  Step { hits: if @hits is some(hits) { hits.mirrored() } else { none }, min: @min, max: @max }
}

// Returns each byte that a passage might end with, which is one that its mirror image starts with.
fn Chain.mirrored_last_bytes(self) -> List<Range> {
  ends = @follow(Course { origins: everywhere, limit: everywhere.end }, is_rough: true)
  ends.map(end => Range { start: end - 1, end }.mirrored())
}

// Returns the passages that start with one of these bytes, as they are in the texts.
fn Chain.find_from(self, bytes: [Range], side: Side, sieve: Sieve) -> RangeSet {
  var found = List<Range>()
  for byte in bytes {
    reach = side.view(sieve.reach(side.view(byte)))
    for end in @follow(Course { origins: byte, limit: reach.end }, is_rough: false) {
      passage = side.view(Range { start: byte.start, end })
      if sieve.accepts(passage) { found.push(passage) }
    }
  }

  RangeSet.of(found)
}

fn Chain.hits_of(self, step: Step) -> [Range] {
  if step.hits is some(hits) { hits.ranges } else { @spacing.tokens }
}

// Returns the marks that the whole pattern leads to. A rough walk may return others too, since it
// lets each step stop after one hit, which saves it from taking a high count from every mark.
fn Chain.follow(self, course: Course, is_rough: Bool) -> List<Size> {
  var marks: List<Size> = [course.origins.start]
  for step in @steps {
    leg = Leg { spacing: @spacing, course, hits: @hits_of(step) }
    least = if is_rough { min(step.min, 1) } else { step.min }
    marks = leg.take_up_to(step.max - least, leg.take_exactly(least, marks))
  }

  marks
}

// The part of a walk that crosses one step. Each list of marks is in order.
type Leg { spacing: read Spacing, course: Course, hits: [Range] }

fn Leg.take_exactly(self, count: Size, take marks: List<Size>) -> List<Size> {
  for _ in 0..count {
    if marks.is_empty() { break }
    marks = @take_one(marks)
  }

  marks
}

// A mark is only carried on from when it's first reached, which leaves it the most hits to take.
fn Leg.take_up_to(self, count: Size, take marks: List<Size>) -> List<Size> {
  if count == 0 { return marks }
  var reached = Set.of(marks)
  for _ in 0..count {
    marks = @take_one(marks).filter(mark => not reached.has(mark))
    if marks.is_empty() { break }
    reached.extend(marks)
  }

  reached.keys().sorted()
}

// Each mark carries on from the hit where the one before it stopped, so no hit is looked at twice.
fn Leg.take_one(self, marks: [Size]) -> List<Size> {
  var ends = List<Size>(), at = 0
  for mark in marks {
    stop = @stop_after(mark)
    at = max(at, @hits.partition_point(hit => hit.start < mark))
    while at < @hits.size and @hits[at].start < stop {
      if @hits[at].end <= @course.limit { ends.push(@hits[at].end) }
      at += 1
    }
  }

  ends.sort()
  ends.dedup()
  ends
}

// The next hit has to start at or after the mark, and before the offset that this returns.
fn Leg.stop_after(self, mark: Size) -> Size {
  starts = if mark == @course.origins.start { some(@course.origins) } else { @spacing.after(mark) }
  min(starts?.end else mark, @course.limit)
}
