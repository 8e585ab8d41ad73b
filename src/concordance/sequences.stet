// Finds runs of tokens that fit a pattern. The search starts at the pattern's rarest word and grows
// outward, so it only visits the tokens near that word.
//
// Tokens are numbered by their place in a list of their positions, where a none ends each document.
// A run is a Range of those numbers.
import ./ranges { Range, RangeSet }
import ./relations { Filter }

pub type TokenNumbers = List<Size> where it.is_sorted()

// One part of a pattern, which takes from `min` to `max` tokens.
pub data Slot {
  // The tokens that have one of the wanted words, or none if any word will do.
  numbers: TokenNumbers?,
  filters: List<Filter> = [],
  min: Size = 1,
  max: Size = 1,
}

pub spec fn is_listed(numbers: [Size], number: Int) -> Bool {
  any n in numbers { n == number }
}

pub spec fn fits(tokens: [Range?], slot: Slot, number: Int) -> Bool {
  0 <= number < tokens.size
    and tokens[number] is some(token)
    and (slot.numbers is none or (slot.numbers is some(numbers) and is_listed(numbers, number)))
    and every filter in slot.filters { filter.admits(token) }
}

spec fn fills(tokens: [Range?], slot: Slot, start: Int, end: Int) -> Bool {
  slot.min <= end - start <= slot.max and every number in start..end { fits(tokens, slot, number) }
}

// Whether the tokens from `start` to `end` can be dealt out, in order, to the slots from `first` up
// to `stop`. A full scan would ask this of every start and end.
pub spec fn spells(
  tokens: [Range?],
  slots: [Slot],
  first: Int,
  stop: Int,
  start: Int,
  end: Int,
) -> Bool {
  decreases stop - first
  claim if result { start <= end }

  if not (0 <= first < stop <= slots.size) { return start == end }
  any middle: Int {
    fills(tokens, slots[first], start, middle)
      and spells(tokens, slots, first + 1, stop, middle, end)
  }
}

// The last slot can be split off as well as the first.
proof fn spells_from_the_end(
  tokens: [Range?],
  slots: [Slot],
  first: Int,
  last: Int,
  start: Int,
  end: Int,
) {
  require 0 <= first <= last < slots.size
  decreases last - first
  claim spells(tokens, slots, first, last + 1, start, end) == any middle: Int {
    spells(tokens, slots, first, last, start, middle) and fills(tokens, slots[last], middle, end)
  }

  if first < last {
    prove every next: Int {
      spells(tokens, slots, first + 1, last + 1, next, end) == any middle: Int {
        spells(tokens, slots, first + 1, last, next, middle)
          and fills(tokens, slots[last], middle, end)
      }
    } by {
      spells_from_the_end(tokens, slots, first + 1, last, next, end)
    }
  }
}

pub fn find_runs(tokens: [Range?], slots: [Slot]) -> RangeSet {
  require slots.any(slot => slot.min > 0)
  claim every run: Range {
    result.ranges.has(run) == spells(tokens, slots, 0, slots.size, run.start, run.end)
  }

  anchor = choose_anchor(tokens, slots)
  var runs = fill_anchor(tokens, slots[anchor])
  for at in anchor + 1..slots.size {
    // The runs are those that fit the slots from the anchor up to this one.
    invariant has_just(runs.ranges, tokens, slots, anchor, at)

    runs = grow_right(tokens, runs, slots[at])
    prove every start: Int, end: Int {
      has_run(runs.ranges, start, end) == spells(tokens, slots, anchor, at + 1, start, end)
    } by {
      spells_from_the_end(tokens, slots, anchor, at, start, end)
    }
  }

  for at in reverse 0..anchor {
    invariant has_just(runs.ranges, tokens, slots, at, slots.size)

    runs = grow_left(tokens, runs, slots[at])
  }

  runs
}

spec fn has_run(runs: [Range], start: Int, end: Int) -> Bool {
  any run in runs { run.start == start and run.end == end }
}

spec fn has_just(runs: [Range], tokens: [Range?], slots: [Slot], first: Int, stop: Int) -> Bool {
  every start: Int, end: Int {
    has_run(runs, start, end) == spells(tokens, slots, first, stop, start, end)
  }
}

// Any slot that has to take a token gives the same answer. The rarest gives it soonest.
fn choose_anchor(tokens: [Range?], slots: [Slot]) -> Size {
  require slots.any(slot => slot.min > 0)
  claim result < slots.size and slots[result].min > 0

  slots.find_min_by(slot => (slot.min == 0, slot.numbers?.size else tokens.size))
    else panic("a pattern has a slot")
}

fn Slot.accepts(self, tokens: [Range?], number: Int) -> Bool {
  claim result == fits(tokens, self, number)

  some(some(token)) = tokens.get(number) else return false
  if @numbers is some(numbers) and numbers.get(numbers.partition_point(n => n < number)) != number {
    return false
  }

  @filters.all(filter => filter.accepts(token))
}

fn fill_anchor(tokens: [Range?], slot: Slot) -> RangeSet {
  require slot.min > 0
  claim every start: Int, end: Int {
    has_run(result.ranges, start, end) == fills(tokens, slot, start, end)
  }

  var runs = List<Range>()
  if slot.numbers is some(numbers) {
    for at, number in numbers {
      invariant every start: Int, end: Int {
        has_run(runs, start, end)
          == (is_listed(numbers[..at], start) and fills(tokens, slot, start, end))
      }

      add_right(tokens, slot, number, number, edit runs)
    }
  } else {
    for number in 0..tokens.size {
      invariant every start: Int, end: Int {
        has_run(runs, start, end) == (start < number and fills(tokens, slot, start, end))
      }

      add_right(tokens, slot, number, number, edit runs)
    }
  }

  RangeSet.of(runs)
}

fn grow_right(tokens: [Range?], runs: RangeSet, slot: Slot) -> RangeSet {
  claim every start: Int, end: Int {
    has_run(result.ranges, start, end)
      == any run in runs.ranges { run.start == start and fills(tokens, slot, run.end, end) }
  }

  var grown = List<Range>()
  for at, run in runs.ranges {
    invariant every start: Int, end: Int {
      has_run(grown, start, end) == any done in runs.ranges[..at] {
        done.start == start and fills(tokens, slot, done.end, end)
      }
    }

    add_right(tokens, slot, run.start, run.end, edit grown)
  }

  RangeSet.of(grown)
}

fn grow_left(tokens: [Range?], runs: RangeSet, slot: Slot) -> RangeSet {
  claim every start: Int, end: Int {
    has_run(result.ranges, start, end)
      == any run in runs.ranges { run.end == end and fills(tokens, slot, start, run.start) }
  }

  var grown = List<Range>()
  for at, run in runs.ranges {
    invariant every start: Int, end: Int {
      has_run(grown, start, end) == any done in runs.ranges[..at] {
        done.end == end and fills(tokens, slot, start, done.start)
      }
    }

    add_left(tokens, slot, run, edit grown)
  }

  RangeSet.of(grown)
}

// Adds each run that's made by filling the slot after the tokens from `start` to `end`.
fn add_right(tokens: [Range?], slot: Slot, start: Size, end: Size, edit runs: List<Range>) {
  claim every a: Int, b: Int {
    has_run(runs, a, b) == (has_run(old runs, a, b) or (a == start and fills(tokens, slot, end, b)))
  }

  for count in 0..slot.max + 1 {
    invariant every number in end..end + count - 1 { fits(tokens, slot, number) }
    invariant every a: Int, b: Int {
      has_run(runs, a, b)
        == (has_run(old runs, a, b)
          or (a == start and b < end + count and fills(tokens, slot, end, b)))
    }

    if count > 0 and not slot.accepts(tokens, end + count - 1) { return }
    if count >= slot.min { runs.push(Range { start, end: end + count }) }
  }
}

// Adds each run that's made by filling the slot before `run`.
fn add_left(tokens: [Range?], slot: Slot, run: Range, edit runs: List<Range>) {
  claim every a: Int, b: Int {
    has_run(runs, a, b)
      == (has_run(old runs, a, b) or (b == run.end and fills(tokens, slot, a, run.start)))
  }

  for count in 0..slot.max + 1 {
    invariant every number in run.start - count + 1..run.start { fits(tokens, slot, number) }
    invariant every a: Int, b: Int {
      has_run(runs, a, b)
        == (has_run(old runs, a, b)
          or (b == run.end and a > run.start - count and fills(tokens, slot, a, run.start)))
    }

    if count > 0 and not slot.accepts(tokens, run.start - count) { return }
    if count >= slot.min { runs.push(Range { start: run.start - count, end: run.end }) }
  }
}
