// Lemmas about dealing tokens out to slots.
part of sequences

// The last slot can be split off as well as the first.
proof fn spells_from_the_end(
  tokens: [Range?],
  slots: [Slot],
  first: Int,
  last: Int,
  start: Int,
  end: Int,
) {
  require 0 <= first <= last < slots.size
  decreases last - first
  claim spells(tokens, slots, first, last + 1, start, end) == any middle: Int {
    spells(tokens, slots, first, last, start, middle) and fills(tokens, slots[last], middle, end)
  }

  if first < last {
    prove every next: Int {
      spells(tokens, slots, first + 1, last + 1, next, end) == any middle: Int {
        spells(tokens, slots, first + 1, last, next, middle)
          and fills(tokens, slots[last], middle, end)
      }
    } by {
      spells_from_the_end(tokens, slots, first + 1, last, next, end)
    }
  }
}

// The slots can be split in two anywhere, and not only after the first or before the last.
proof fn spells_in_two(
  tokens: [Range?],
  slots: [Slot],
  first: Int,
  cut: Int,
  start: Int,
  end: Int,
) {
  require 0 <= first <= cut <= slots.size, spells(tokens, slots, first, slots.size, start, end)
  decreases cut - first
  claim any middle: Int {
    spells(tokens, slots, first, cut, start, middle)
      and spells(tokens, slots, cut, slots.size, middle, end)
  }

  if first < cut {
    prove every next: Int {
      if spells(tokens, slots, first + 1, slots.size, next, end) {
        any middle: Int {
          spells(tokens, slots, first + 1, cut, next, middle)
            and spells(tokens, slots, cut, slots.size, middle, end)
        }
      }
    } by {
      spells_in_two(tokens, slots, first + 1, cut, next, end)
    }
  }
}

// Whether the tokens can be dealt out to the first `done` slots, and then `count` to the next.
pub spec fn spells_some(
  tokens: [Range?],
  slots: [Slot],
  done: Int,
  count: Int,
  start: Int,
  end: Int,
) -> Bool {
  spells(tokens, slots, 0, done, start, end - count) and every number in end - count..end {
    0 <= done < slots.size and fits(tokens, slots[done], number)
  }
}

pub proof fn spells_one_more(tokens: [Range?], slots: [Slot], done: Int, start: Size, end: Size) {
  require 0 < done <= slots.size
  claim spells_some(tokens, slots, done, 0, start, end)
    == any count in slots[done - 1].min..=slots[done - 1].max {
      spells_some(tokens, slots, done - 1, count, start, end)
    }

  spells_from_the_end(tokens, slots, 0, done - 1, start, end)
}

pub proof fn only_tokens_spell(tokens: [Range?], slots: [Slot], first: Int, start: Int, end: Int) {
  require spells(tokens, slots, first, slots.size, start, end)
  decreases slots.size - first
  claim every place in start..end { tokens.get(place) is some(some(_)) }
  claim if first >= 0 and any at in first..slots.size { slots[at].min > 0 } { start < end }

  if 0 <= first < slots.size {
    prove every middle: Int {
      if spells(tokens, slots, first + 1, slots.size, middle, end) {
        (every place in middle..end { tokens.get(place) is some(some(_)) })
          and (middle < end or every at in first + 1..slots.size { slots[at].min == 0 })
      }
    } by {
      only_tokens_spell(tokens, slots, first + 1, middle, end)
    }
  }
}

proof fn one_more_slot(
  walk: Walk,
  slots: [Slot],
  first: Int,
  stop: Int,
  done: Int,
  a: Border,
  b: Int,
) {
  require 0 <= first, 0 <= done < stop - first, stop <= slots.size

  spec slot = slots[if walk.direction is :forward { first + done } else { stop - 1 - done }]
  claim walk.follows_some(slots, first, stop, done + 1, a, b) == any middle: Int {
    walk.follows_some(slots, first, stop, done, a, middle) and walk.crosses(slot, middle, b)
  }

  if walk.direction is :forward {
    spells_from_the_end(walk.tokens, slots, first, first + done, a, b)
  } else {
    one_slot_earlier(walk, slots, stop - done - 1, stop - done, stop, a, b)
  }
}

proof fn one_slot_earlier(
  walk: Walk,
  slots: [Slot],
  first: Int,
  second: Int,
  stop: Int,
  a: Border,
  b: Int,
) {
  require walk.direction is :backward, 0 <= first < stop <= slots.size, second == first + 1
  claim walk.follows(slots, first, stop, a, b) == any middle: Int {
    walk.follows(slots, second, stop, a, middle) and walk.crosses(slots[first], middle, b)
  }

  prove every middle: Int {
    if fills(walk.tokens, slots[first], -b, middle)
        and spells(walk.tokens, slots, second, stop, middle, -a)
        and walk.can_reach(-b, -a) {
      walk.follows(slots, second, stop, a, -middle) and walk.crosses(slots[first], -middle, b)
    }
  }
}

// Whether this is a hit, as the walk sees it, that ends with the token before the border.
spec fn Runs.ends_at(self, hit: Range, border: Int) -> Bool {
  number = if @direction is :forward { border - 1 } else { -border }
  is_spelled(@tokens, @slots, @direction.view(hit))
    and @tokens.get(number) is some(some(last))
    and @direction.view(last).end == hit.end
}

proof fn walk_is_a_hit(runs: Runs, walk: Walk, a: Int, b: Int) {
  require identical(walk.tokens, runs.tokens), walk.direction == runs.direction
  require walk.follows(runs.slots, 0, runs.slots.size, a, b)
  claim any hit: Range {
    runs.ends_at(hit, b) and walk.direction.view(walk.reach).start <= hit.start
  }

  (start, end) = (run_start(walk.direction, a, b), run_end(walk.direction, a, b))
  only_tokens_spell(runs.tokens, runs.slots, 0, start, end)
  if runs.tokens[start] is some(first) and runs.tokens[end - 1] is some(last) {
    passage = Range { start: first.start, end: last.end }
    prove runs.ends_at(walk.direction.view(passage), b)
  }
}

proof fn hit_is_a_walk(runs: Runs, walk: Walk, hit: Range, run: Range) {
  spec passage = runs.direction.view(hit)
  spec a = origin_of(runs.direction, run.start, run.end)

  require identical(walk.tokens, runs.tokens), walk.direction == runs.direction
  require spells(runs.tokens, runs.slots, 0, runs.slots.size, run.start, run.end)
  require is_passage_of(runs.tokens, run, passage), holds(passage, :within, walk.reach)

  claim any origin in runs.origins { origin.border == a and origin.start == hit.start }
  claim walk.follows(runs.slots, 0, runs.slots.size, a, a + run.end - run.start)
  claim runs.ends_at(hit, a + run.end - run.start)

  only_tokens_spell(runs.tokens, runs.slots, 0, run.start, run.end)
}
