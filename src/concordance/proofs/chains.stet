// Lemmas about walks, and about a pattern's mirror image.
part of chains

spec fn start_in_order(hits: [Range]) -> Bool {
  every j in 0..hits.size {
    every i in 0..j { hits[i].start <= hits[j].start }
  }
}

spec fn Leg.can_start(self, offset: Int, start: Int) -> Bool {
  origins = @course.origins
  if offset == origins.start {
    origins.start <= start < origins.end
  } else {
    @spacing.leads(offset, start)
  }
}

// Whether taking one hit leads from one offset to the other.
spec fn Leg.hops(self, a: Int, b: Int) -> Bool {
  b <= @course.limit and any hit in @hits { @can_start(a, hit.start) and hit.end == b }
}

// Whether taking `count` hits leads from any of the offsets to `b`.
spec fn Leg.leads(self, offsets: [Size], count: Int, b: Size) -> Bool {
  decreases count
  claim if result {
    any offset in offsets { offset <= b }
  }

  if count <= 0 {
    offsets.has(b)
  } else {
    any a: Size { @leads(offsets, count - 1, a) and @hops(a, b) }
  }
}

spec fn Leg.leads_between(self, offsets: [Size], least: Int, most: Int, b: Size) -> Bool {
  any count in least..=most { @leads(offsets, count, b) }
}

spec fn Chain.reaches(self, course: Course, done: Int, count: Int, offset: Int) -> Bool {
  any passage: Range? {
    @spells(done, count, passage) and course.arrives(passage, offset)
  }
}

// The offsets have all that a walk reaches, and no others unless it's rough.
spec fn Chain.lists(
  self,
  course: Course,
  done: Int,
  count: Int,
  offsets: [Size],
  is_rough: Bool,
) -> Bool {
  (every offset: Size {
    if @reaches(course, done, count, offset) { offsets.has(offset) }
  }) and (is_rough or every offset in offsets { @reaches(course, done, count, offset) })
}

spec fn Leg.is_for(self, chain: Chain, done: Int) -> Bool {
  0 <= done < chain.steps.size
    and identical(@spacing, chain.spacing)
    and every hit: Range { @hits.has(hit) == chain.is_hit(chain.steps[done], hit) }
}

proof fn takes_something(chain: Chain, done: Int) {
  require 0 <= done <= chain.steps.size
  decreases done
  claim if chain.spells(done, 0, none) {
    every at in 0..done { chain.steps[at].min == 0 }
  }

  if done > 0 { takes_something(chain, done - 1) }
}

proof fn one_more_hit(chain: Chain, leg: Leg, done: Int, count: Int, b: Size) {
  require leg.is_for(chain, done), count > 0
  claim chain.reaches(leg.course, done, count, b) == any a: Size {
    chain.reaches(leg.course, done, count - 1, a) and leg.hops(a, b)
  }

  prove every earlier: Range?, a: Size, last: Range {
    if chain.spells(done, count - 1, earlier)
        and leg.course.arrives(earlier, a)
        and leg.hits.has(last)
        and leg.can_start(a, last.start)
        and last.end == b
        and b <= leg.course.limit {
      chain.reaches(leg.course, done, count, b)
    }
  } by {
    whole = Range { start: (earlier else last).start, end: last.end }
    prove chain.extends(earlier, last, whole)
  }
}

proof fn more_hits(
  chain: Chain,
  leg: Leg,
  done: Int,
  offsets: [Size],
  is_rough: Bool,
  count: Int,
  b: Size,
) {
  require leg.is_for(chain, done), count >= 0, chain.lists(leg.course, done, 0, offsets, is_rough)
  decreases count
  claim if chain.reaches(leg.course, done, count, b) { leg.leads(offsets, count, b) }
  claim if leg.leads(offsets, count, b) and not is_rough {
    chain.reaches(leg.course, done, count, b)
  }

  if count > 0 {
    one_more_hit(chain, leg, done, count, b)
    prove every a: Size {
      (if chain.reaches(leg.course, done, count - 1, a) { leg.leads(offsets, count - 1, a) })
        and if leg.leads(offsets, count - 1, a) and not is_rough {
          chain.reaches(leg.course, done, count - 1, a)
        }
    } by {
      more_hits(chain, leg, done, offsets, is_rough, count - 1, a)
    }
  }
}

proof fn crossing_a_step(
  chain: Chain,
  leg: Leg,
  done: Int,
  least: Int,
  before: [Size],
  after: [Size],
  is_rough: Bool,
) {
  require leg.is_for(chain, done), chain.lists(leg.course, done, 0, before, is_rough)
  require 0 <= least <= chain.steps[done].min, is_rough or least == chain.steps[done].min
  require every b: Size {
    after.has(b) == leg.leads_between(before, least, chain.steps[done].max, b)
  }

  claim chain.lists(leg.course, done + 1, 0, after, is_rough)

  prove every b: Size {
    if chain.reaches(leg.course, done + 1, 0, b) { after.has(b) }
  } by {
    prove every count in least..=chain.steps[done].max {
      if chain.reaches(leg.course, done, count, b) { after.has(b) }
    } by {
      more_hits(chain, leg, done, before, is_rough, count, b)
    }
  }

  prove every b: Size, count: Size {
    if not is_rough and least <= count <= chain.steps[done].max and leg.leads(before, count, b) {
      chain.reaches(leg.course, done + 1, 0, b)
    }
  } by {
    more_hits(chain, leg, done, before, is_rough, count, b)
  }
}

proof fn leads_on(leg: Leg, offsets: [Size], count: Int, middle: [Size], more: Int) {
  require count >= 0, more >= 0, every b: Size { middle.has(b) == leg.leads(offsets, count, b) }
  decreases more
  claim every b: Size {
    leg.leads(middle, more, b) == leg.leads(offsets, count + more, b)
  }

  if more > 0 { leads_on(leg, offsets, count, middle, more - 1) }
}

proof fn leads_in_two(
  leg: Leg,
  offsets: [Size],
  count: Int,
  middle: [Size],
  least: Int,
  most: Int,
) {
  require count >= 0, least >= 0, every b: Size { middle.has(b) == leg.leads(offsets, count, b) }
  claim every b: Size {
    leg.leads_between(middle, least, most, b)
      == leg.leads_between(offsets, count + least, count + most, b)
  }

  prove every more in least..=most {
    every b: Size {
      if leg.leads(middle, more, b) { leg.leads(offsets, count + more, b) }
    }
  } by {
    leads_on(leg, offsets, count, middle, more)
  }

  prove every total in count + least..=count + most {
    every b: Size {
      if leg.leads(offsets, total, b) { leg.leads(middle, total - count, b) }
    }
  } by {
    leads_on(leg, offsets, count, middle, total - count)
  }
}

spec fn Leg.are_token_ends(self, offsets: [Size]) -> Bool {
  @hits == @spacing.tokens and every offset in offsets {
    @course.origins.start < offset <= @course.limit and any token in @hits { token.end == offset }
  }
}

// Whether a walk can go from one token to a later one.
spec fn Leg.runs(self, first: Int, last: Int) -> Bool {
  @spacing.share_a_text(first, last) and @spacing.tokens[last].end <= @course.limit
}

spec fn Leg.runs_to(self, offsets: [Size], count: Int, b: Size) -> Bool {
  any last in count..@hits.size {
    count >= 0
      and offsets.has(@hits[last - count].end)
      and @runs(last - count, last)
      and @hits[last].end == b
  }
}

proof fn tokens_lead(leg: Leg, offsets: [Size], count: Int, b: Size) {
  require leg.are_token_ends(offsets), count >= 0
  decreases count
  claim leg.leads(offsets, count, b) == leg.runs_to(offsets, count, b)

  if count == 0 { return }

  prove every a: Size {
    leg.leads(offsets, count - 1, a) == leg.runs_to(offsets, count - 1, a)
  } by {
    tokens_lead(leg, offsets, count - 1, a)
  }

  prove every last in count - 1..leg.hits.size {
    every next in 0..leg.hits.size {
      if offsets.has(leg.hits[last - (count - 1)].end)
          and leg.runs(last - (count - 1), last)
          and leg.can_start(leg.hits[last].end, leg.hits[next].start) {
        next == last + 1 and leg.spacing.share_a_text(next - count, next)
      }
    }
  } by {
    next_token(leg.spacing, last - (count - 1), last, next)
  }
}

proof fn within_one_more(leg: Leg, offsets: [Size], count: Int) {
  require count >= 0
  claim every b: Size {
    leg.leads_between(offsets, 0, count + 1, b)
      == (leg.leads_between(offsets, 0, count, b)
        or any a: Size { leg.leads_between(offsets, 0, count, a) and leg.hops(a, b) })
  }

  prove every a: Size, b: Size, taken: Int {
    if 0 <= taken <= count and leg.leads(offsets, taken, a) and leg.hops(a, b) {
      leg.leads(offsets, taken + 1, b)
    }
  }
}

proof fn dead_end(leg: Leg, offsets: [Size], count: Int, later: Int) {
  require 0 <= count <= later, every b: Size { not leg.leads(offsets, count, b) }
  decreases later
  claim every b: Size { not leg.leads(offsets, later, b) }

  if later > count { dead_end(leg, offsets, count, later - 1) }
}

proof fn nothing_new(leg: Leg, offsets: [Size], reached: Set<Size>, count: Int) {
  require count >= 0, every offset in offsets { reached.has(offset) }
  require every a: Size, b: Size {
    if reached.has(a) and leg.hops(a, b) { reached.has(b) }
  }

  decreases count
  claim every b: Size {
    if leg.leads(offsets, count, b) { reached.has(b) }
  }

  if count > 0 { nothing_new(leg, offsets, reached, count - 1) }
}

spec fn Chain.reflects(self, other: Chain) -> Bool {
  @steps.size == other.steps.size
    and (every a: Range, b: Range {
      if other.spacing.leads(a.end, b.start) {
        @spacing.leads(b.mirrored().end, a.mirrored().start)
      }
    })
    and every at, step in other.steps {
      @steps[@steps.size - 1 - at].min == step.min
        and @steps[@steps.size - 1 - at].max == step.max
        and every hit: Range {
          if other.is_hit(step, hit) { @is_hit(@steps[@steps.size - 1 - at], hit.mirrored()) }
        }
    }
}

// Whether the whole is made of the head, and then of the tail's mirror image.
spec fn Chain.splits(self, whole: Range, head: Range?, tail: Range?) -> Bool {
  if tail is some(rest) { @extends(head, rest.mirrored(), whole) } else { head == whole }
}

// The head's hits are handed to the mirror one at a time, from the last.
proof fn hand_over(
  chain: Chain,
  mirror: Chain,
  whole: Range,
  done: Int,
  count: Int,
  head: Range?,
  handed: Int,
  tail: Range?,
) {
  require mirror.reflects(chain), 0 <= done < chain.steps.size, count >= 0, handed >= 0
  require chain.steps[done].min <= count + handed <= chain.steps[done].max
  require chain.spells(done, count, head), mirror.spells(chain.steps.size - 1 - done, handed, tail)
  require chain.splits(whole, head, tail)
  decreases (done, count)
  claim mirror.matches(whole.mirrored())

  if count > 0 {
    prove every earlier: Range?, last: Range {
      if chain.spells(done, count - 1, earlier)
          and chain.is_hit(chain.steps[done], last)
          and chain.extends(earlier, last, head) {
        mirror.matches(whole.mirrored())
      }
    } by {
      longer = Range { start: last.start, end: whole.end }.mirrored()
      hand_over(chain, mirror, whole, done, count - 1, earlier, handed + 1, longer)
    }
  } else {
    if done > 0 {
      prove every repeats in chain.steps[done - 1].min..=chain.steps[done - 1].max {
        if chain.spells(done - 1, repeats, head) { mirror.matches(whole.mirrored()) }
      } by {
        hand_over(chain, mirror, whole, done - 1, repeats, head, 0, tail)
      }
    }
  }
}

proof fn mirror_matches(chain: Chain, mirror: Chain) {
  require mirror.reflects(chain), chain.steps.size > 0
  claim every passage: Range {
    if chain.matches(passage) { mirror.matches(passage.mirrored()) }
  }

  last = chain.steps.size - 1
  prove every passage: Range, count: Size {
    if chain.steps[last].min <= count <= chain.steps[last].max
        and chain.spells(last, count, passage) {
      mirror.matches(passage.mirrored())
    }
  } by {
    hand_over(chain, mirror, passage, last, count, passage, 0, none)
  }
}
