// Finds the passages that a pattern can be divided into, where its steps may take any passages and
// each has to come next after the one before. `sequences` is faster if they only take tokens.
//
// A walk keeps just the offsets that it has got to, and not how it got there. So it costs no more
// when a passage can be divided in many ways. Walks only go forward, and a search goes backward
// by walking the pattern's mirror image.
part covers/of_chains, proofs/chains

import ./covers { Holders, Pattern, stand_in_for }
import ./ranges { Course, Direction, Range, RangeSet, everywhere, is_joined }
import ./relations { Sieve, holds }
import ./spacing { Spacing, next_token, tokens_between }

// One part of a pattern, which takes from `min` to `max` of its hits.
pub data Step {
  hits: RangeSet?,  // With none, they're the tokens.
  min: Size = 1,
  max: Size = 1,
} where min <= max

pub data Chain { spacing: Spacing, steps: List<Step> } where steps.any(step => step.min > 0)

pub spec fn Chain.matches(self, passage: Range) -> Bool { @spells(@steps.size, 0, passage) }

// Whether the passage can be dealt out to the first `done` steps, and then to `count` repeats of
// the next. It's none if they take nothing.
pub spec fn Chain.spells(self, done: Int, count: Int, passage: Range?) -> Bool {
  decreases (done, count)

  if count > 0 {
    0 <= done < @steps.size and any earlier: Range?, last: Range {
      @spells(done, count - 1, earlier)
        and @is_hit(@steps[done], last)
        and @extends(earlier, last, passage)
    }
  } else if 0 < done <= @steps.size {
    any repeats in @steps[done - 1].min..=@steps[done - 1].max {
      @spells(done - 1, repeats, passage)
    }
  } else {
    passage is none
  }
}

pub spec fn Chain.is_hit(self, step: Step, hit: Range) -> Bool {
  if step.hits is some(hits) { hits.ranges.has(hit) } else { @spacing.tokens.has(hit) }
}

pub spec fn Chain.extends(self, earlier: Range?, last: Range, whole: Range?) -> Bool {
  is_joined(earlier, last, whole)
    and (earlier is none or (earlier is some(a) and @spacing.leads(a.end, last.start)))
}

pub fn Chain.find_passages(self, sieve: Sieve) -> RangeSet {
  claim every passage: Range {
    result.ranges.has(passage) == (@matches(passage) and sieve.admits(passage))
  }

  mirror = @mirrored()
  route = @choose_route(mirror)
  route.chain.find_from(route.first_bytes, route.direction, sieve)
}

// A chain as a walk in one direction sees it, with each byte that its passages might start with.
type Route { direction: Direction, chain: read Chain, first_bytes: List<Range> }

// Sets out from where a passage might start, or from where it might end if those places are fewer.
fn Chain.choose_route(self, mirror: Chain) -> Route {
  proved require mirror.reflects(self) and @reflects(mirror)
  claim every passage: Range {
    result.chain.matches(result.direction.view(passage)) == @matches(passage)
  }

  claim every byte in result.first_bytes { byte.end == byte.start + 1 }
  claim every passage: Range {
    if result.chain.matches(passage) {
      any byte in result.first_bytes { byte.start == passage.start }
    }
  }

  proof mirror_matches(self, mirror)
  proof mirror_matches(mirror, self)

  (firsts, lasts) = (mirror.mirrored_last_bytes(), @mirrored_last_bytes())
  if firsts.size <= lasts.size {
    Route { direction: :forward, chain: self, first_bytes: firsts }
  } else {
    Route { direction: :backward, chain: mirror, first_bytes: lasts }
  }
}

fn Chain.mirrored(self) -> Chain {
  claim result.reflects(self) and @reflects(result)

  steps = List.filled_by(@steps.size, at => @steps[@steps.size - 1 - at].mirrored())
  Chain { spacing: @spacing.mirrored(), steps }
}

fn Step.mirrored(self) -> Step {
  Step { hits: if @hits is some(hits) { hits.mirrored() } else { none }, min: @min, max: @max }
}

// Returns each byte that a passage might end with, which is one that its mirror image starts with.
fn Chain.mirrored_last_bytes(self) -> List<Range> {
  claim every byte in result { byte.end == byte.start + 1 }
  claim every passage: Range {
    if @matches(passage) {
      any byte in result { byte.start == passage.mirrored().start }
    }
  }

  ends = @follow(Course { origins: everywhere, limit: everywhere.end }, is_rough: true)
  ends.map(end => Range { start: end - 1, end }.mirrored())
}

// Returns the passages that start with one of these bytes, as they are in the texts.
fn Chain.find_from(self, bytes: [Range], direction: Direction, sieve: Sieve) -> RangeSet {
  proved require every byte in bytes { byte.end == byte.start + 1 }
  claim every passage: Range {
    result.ranges.has(passage)
      == (@matches(direction.view(passage))
        and sieve.admits(passage)
        and any byte in bytes { byte.start == direction.view(passage).start })
  }

  var found = List<Range>()
  for byte in bytes { found.append(@passages_from(byte, direction, sieve)) }

  RangeSet.of(found)
}

fn Chain.passages_from(self, byte: Range, direction: Direction, sieve: Sieve) -> List<Range> {
  proved require byte.end == byte.start + 1
  claim every passage: Range {
    result.has(passage)
      == (@matches(direction.view(passage))
        and sieve.admits(passage)
        and direction.view(passage).start == byte.start)
  }

  reach = direction.view(sieve.reach(direction.view(byte), direction))
  course = Course { origins: byte, limit: reach.end }
  ends = @follow(course, is_rough: false)
  passages = ends.map(end => direction.view(Range { start: byte.start, end }))

  prove every passage: Range {
    if @matches(direction.view(passage))
        and sieve.admits(passage)
        and direction.view(passage).start == byte.start {
      passages.has(passage)
    }
  } by {
    prove course.arrives(direction.view(passage), direction.view(passage).end)
  }

  passages.filter(passage => sieve.accepts(passage))
}

fn Chain.hits_of(self, step: Step) -> [Range] {
  claim every hit: Range { result.has(hit) == @is_hit(step, hit) }
  claim start_in_order(result) and (step.hits is not none or result == @spacing.tokens)

  if step.hits is some(hits) { hits.ranges } else { @spacing.tokens }
}

// Returns the offsets that the whole pattern leads to. A rough walk may return others too, since it
// lets each step stop after one hit, which saves it from taking a high count from every offset.
fn Chain.follow(self, course: Course, is_rough: Bool) -> List<Size> {
  claim @lists(course, @steps.size, 0, result, is_rough)

  var offsets: List<Size> = [course.origins.start]
  prove @spells(0, 0, none) and course.arrives(none, course.origins.start)
  for done, step in @steps {
    // The offsets are where the steps so far can end.
    invariant offsets.is_sorted() and @lists(course, done, 0, offsets, is_rough)

    leg = Leg { spacing: @spacing, course, hits: @hits_of(step) }
    least = if is_rough { min(step.min, 1) } else { step.min }
    spec before = offsets
    offsets = if step.hits is none and step.max > 1 {
      leg.take_tokens(least, step.max, offsets)
    } else {
      leg.take_hits(least, step.max, offsets)
    }

    proof crossing_a_step(self, leg, done, least, before, offsets, is_rough)
  }

  offsets
}

// The part of a walk that crosses one step. Each list of offsets is in order. Until a walk takes a
// passage, it's at the start of its origins.
type Leg { spacing: read Spacing, course: Course, hits: [Range] }

fn Leg.take_hits(self, least: Size, most: Size, take offsets: List<Size>) -> List<Size> {
  proved require least <= most and offsets.is_sorted() and start_in_order(@hits)
  claim result.is_sorted()
    and every b: Size { result.has(b) == @leads_between(old offsets, least, most, b) }

  enough = @take_exactly(least, offsets)
  proof leads_in_two(self, old offsets, least, enough, 0, most - least)
  @take_up_to(most - least, enough)
}

// The same for a gap, whose hits are the tokens. After the first, they only have to be counted.
fn Leg.take_tokens(self, least: Size, most: Size, offsets: [Size]) -> List<Size> {
  proved require least <= most and most > 0 and offsets.is_sorted() and @hits == @spacing.tokens
  proved require start_in_order(@hits)
    and every offset in offsets { offset >= @course.origins.start }
  claim result.is_sorted()
    and every b: Size { result.has(b) == @leads_between(offsets, least, most, b) }

  firsts = @take_one(offsets)
  var ends = @run_on(max(least - 1, 0), most - 1, firsts)
  proof leads_in_two(self, offsets, 1, firsts, max(least - 1, 0), most - 1)
  if least > 0 { return ends }
  prove every b: Size {
    @leads_between(offsets, 0, most, b)
      == (@leads(offsets, 0, b) or @leads_between(offsets, 1, most, b))
  }

  ends.extend(offsets)
  ends.sort()
  ends.dedup()
  ends
}

// Goes on from offsets that are the ends of tokens, and passes no token twice.
fn Leg.run_on(self, least: Size, most: Size, offsets: [Size]) -> List<Size> {
  proved require offsets.is_sorted() and @are_token_ends(offsets)
  claim result.is_sorted()
    and every b: Size { result.has(b) == @leads_between(offsets, least, most, b) }

  var ends = List<Size>(), at = 0
  spec var previous = 0
  for done, offset in offsets {
    // All that the earlier offsets lead to has been listed, and it stops short of `at`.
    invariant at >= 0 and ends.is_sorted() and (done > 0 or at == 0)
    invariant done == 0 or (0 <= previous < @hits.size and @hits[previous].end == offsets[done - 1])
    invariant every b in ends {
      any last in 0..min(at, @hits.size) { @hits[last].end == b }
    }

    invariant every b in ends { @leads_between(offsets, least, most, b) }
    invariant every last in previous + least..at { last < @hits.size and ends.has(@hits[last].end) }
    invariant every origin in 0..@hits.size {
      every last in origin + least..=origin + most {
        if offsets[..done].has(@hits[origin].end) and @runs(origin, last) {
          ends.has(@hits[last].end)
        }
      }
    }

    first = @hits.partition_point(token => token.end < offset)
    stop = min(@spacing.end_of_text(first), @course.limit)
    at = max(at, first + least)
    spec earlier = ends
    prove @hits[first].end == offset and previous <= first
    while at <= first + most and at < @hits.size and @hits[at].end <= stop {
      invariant at >= first + least and ends.is_sorted() and every b in earlier { ends.has(b) }
      invariant every b in ends {
        any last in 0..min(at, @hits.size) { @hits[last].end == b }
      }

      invariant every b in ends { @leads_between(offsets, least, most, b) }
      invariant every last in first + least..at { last < @hits.size and ends.has(@hits[last].end) }

      proof tokens_lead(self, offsets, at - first, @hits[at].end)
      prove @runs(first, at)
      ends.push(@hits[at].end)
      at += 1
    }

    spec previous = first
  }

  prove every b: Size, count: Size {
    if least <= count <= most and @leads(offsets, count, b) { ends.has(b) }
  } by {
    tokens_lead(self, offsets, count, b)
  }

  ends
}

fn Leg.take_exactly(self, count: Size, take offsets: List<Size>) -> List<Size> {
  proved require offsets.is_sorted() and start_in_order(@hits)
  claim result.is_sorted() and every b: Size { result.has(b) == @leads(old offsets, count, b) }

  for taken in 0..count {
    invariant offsets.is_sorted()
      and every b: Size { offsets.has(b) == @leads(old offsets, taken, b) }

    if offsets.is_empty() {
      proof dead_end(self, old offsets, taken, count)
      break
    }

    offsets = @take_one(offsets)
  }

  offsets
}

// An offset is only carried on from when it's first reached, which leaves it the most hits to take.
fn Leg.take_up_to(self, count: Size, take offsets: List<Size>) -> List<Size> {
  proved require offsets.is_sorted() and start_in_order(@hits)
  claim result.is_sorted()
    and every b: Size { result.has(b) == @leads_between(old offsets, 0, count, b) }

  if count == 0 { return offsets }
  var reached = Set.of(offsets)
  for taken in 0..count {
    invariant offsets.is_sorted() and every offset in offsets { reached.has(offset) }
    invariant every b: Size { reached.has(b) == @leads_between(old offsets, 0, taken, b) }
    invariant every a: Size, b: Size {
      if reached.has(a) and not offsets.has(a) and @hops(a, b) { reached.has(b) }
    }

    proof within_one_more(self, old offsets, taken)
    offsets = without(@take_one(offsets), reached)
    if offsets.is_empty() {
      prove every later in 0..=count {
        every b: Size {
          if @leads(old offsets, later, b) { reached.has(b) }
        }
      } by {
        nothing_new(self, old offsets, reached, later)
      }

      break
    }

    reached.extend(offsets)
  }

  reached.keys().sorted()
}

fn without(offsets: [Size], unwanted: Set<Size>) -> List<Size> {
  claim if offsets.is_sorted() { result.is_sorted() }
  claim every b: Size { result.has(b) == (offsets.has(b) and not unwanted.has(b)) }

  offsets.filter(offset => not unwanted.has(offset))
}

// Each offset carries on from the hit where the one before it stopped, so no hit is looked at
// twice.
fn Leg.take_one(self, offsets: [Size]) -> List<Size> {
  proved require offsets.is_sorted() and start_in_order(@hits)
  claim result.is_sorted() and every b: Size {
    result.has(b) == any a in offsets { @hops(a, b) }
  }

  var ends = List<Size>(), at = 0
  for done, offset in offsets {
    invariant 0 <= at <= @hits.size and (done > 0 or at == 0)
    invariant every b in ends {
      any a in offsets { @hops(a, b) }
    }

    invariant every hit in @hits[..at] {
      hit.start < offsets[done - 1] or hit.end > @course.limit or ends.has(hit.end)
    }

    invariant every hit in @hits {
      if hit.end <= @course.limit and any a in offsets[..done] { @can_start(a, hit.start) } {
        ends.has(hit.end) or (done < offsets.size and @can_start(offsets[done], hit.start))
      }
    }

    if at < @hits.size and @hits[at].start < offset {
      at = @hits.partition_point(hit => hit.start < offset)
    }

    // After a gap there are many offsets before each hit, and the nearest can take all that they
    // can.
    if offsets.get(done + 1) is some(later)
        and @course.origins.start < offset
        and (at == @hits.size or later <= @hits[at].start) {
      continue
    }

    spec earlier = ends
    stop = @stop_after(offset)
    while at < @hits.size and @hits[at].start < stop {
      invariant every b in earlier { ends.has(b) }

      if @hits[at].end <= @course.limit { ends.push(@hits[at].end) }
      at += 1
    }
  }

  ends.sort()
  ends.dedup()
  ends
}

// The next hit has to start at or after this offset, and before the one that this returns.
fn Leg.stop_after(self, offset: Size) -> Size {
  claim every start: Int {
    (offset <= start < result) == (@can_start(offset, start) and start < @course.limit)
  }

  starts = if offset == @course.origins.start {
    some(@course.origins)
  } else {
    @spacing.after(offset)
  }

  min(starts?.end else offset, @course.limit)
}
