// Finds runs of tokens that fit a pattern. The search goes outward from the pattern's rarest word,
// to see where a run could start or end, and then follows the whole pattern from each such place.
// It keeps no run that's unfinished, but it does keep each hit that the sieve accepts. A wide gap
// between common words can have gigabytes of those, which plans.stet tries not to ask for.
//
// Tokens are numbered by their place in a list of their positions, where a none ends each document.
// A run is a Range of those numbers.
part walks, covers/of_runs, proofs/sequences

import ./covers { Holders, Pattern, stand_in_for }
import ./ranges { Course, Direction, Range, RangeSet, everywhere }
import ./relations { Filter, Sieve, holds }

pub type TokenNumbers = List<Size> where it.is_sorted()

// One part of a pattern, which takes from `min` to `max` tokens.
pub data Slot {
  // The tokens that have one of the wanted words, or none if any word will do.
  numbers: TokenNumbers?,
  filters: List<Filter> = [],
  min: Size = 1,
  max: Size = 1,
}

pub spec fn is_listed(numbers: [Size], number: Int) -> Bool {
  any n in numbers { n == number }
}

pub spec fn fits(tokens: [Range?], slot: Slot, number: Int) -> Bool {
  0 <= number < tokens.size
    and tokens[number] is some(token)
    and (slot.numbers is none or (slot.numbers is some(numbers) and is_listed(numbers, number)))
    and every filter in slot.filters { filter.admits(token) }
}

spec fn fills(tokens: [Range?], slot: Slot, start: Int, end: Int) -> Bool {
  slot.min <= end - start <= slot.max and every number in start..end { fits(tokens, slot, number) }
}

// Whether the tokens from `start` to `end` can be dealt out, in order, to the slots from `first` up
// to `stop`. A full scan would ask this of every start and end.
pub spec fn spells(
  tokens: [Range?],
  slots: [Slot],
  first: Int,
  stop: Int,
  start: Int,
  end: Int,
) -> Bool {
  decreases stop - first
  claim if result { start <= end }

  if not (0 <= first < stop <= slots.size) { return start == end }
  any middle: Int {
    fills(tokens, slots[first], start, middle)
      and spells(tokens, slots, first + 1, stop, middle, end)
  }
}

pub spec fn are_in_order(tokens: [Range?]) -> Bool {
  every j in 0..tokens.size {
    every i in 0..j {
      if tokens[i] is some(a) and tokens[j] is some(b) { a.end <= b.start }
    }
  }
}

// A passage runs from the start of its first token to the end of its last.
pub spec fn is_passage_of(tokens: [Range?], run: Range, passage: Range) -> Bool {
  tokens.get(run.start) is some(some(first))
    and tokens.get(run.end - 1) is some(some(last))
    and passage.start == first.start
    and passage.end == last.end
}

pub spec fn is_spelled(tokens: [Range?], slots: [Slot], passage: Range) -> Bool {
  any run: Range {
    spells(tokens, slots, 0, slots.size, run.start, run.end) and is_passage_of(tokens, run, passage)
  }
}

pub fn find_passages(tokens: [Range?], slots: [Slot], sieve: Sieve) -> RangeSet {
  require slots.any(slot => slot.min > 0)
  proved require are_in_order(tokens)
  claim every passage: Range {
    result.ranges.has(passage) == (sieve.admits(passage) and is_spelled(tokens, slots, passage))
  }

  (direction, origins) = choose_origins(tokens, slots)
  var found = List<Range>()
  for at, origin in origins {
    invariant every passage: Range {
      found.has(passage)
        == (sieve.admits(passage) and any run: Range {
          spells(tokens, slots, 0, slots.size, run.start, run.end)
            and is_passage_of(tokens, run, passage)
            and has_border(origins[..at], origin_of(direction, run.start, run.end))
        })
    }

    add_passages(tokens, slots, sieve, direction, origin, edit found)
  }

  RangeSet.of(found)
}

// Returns the borders at which a run might start, or those at which it might end if they're fewer.
fn choose_origins(tokens: [Range?], slots: [Slot]) -> (Direction, List<Border>) {
  require slots.any(slot => slot.min > 0)
  claim ascend(result.1)
  claim every start: Int, end: Int {
    if spells(tokens, slots, 0, slots.size, start, end) {
      has_border(result.1, origin_of(result.0, start, end))
    }
  }

  anchor = choose_anchor(tokens, slots)
  borders: List<Border> = if slots[anchor].numbers is some(numbers) {
    numbers.map(number => Int(number))
  } else {
    List.filled_by(tokens.size, number => number)
  }

  prove every number: Int {
    if fits(tokens, slots[anchor], number) { has_border(borders, number) }
  }

  backward = Walk { tokens, direction: :backward }
  forward = Walk { tokens, direction: :forward }
  starts = backward.follow(slots, 0, anchor, turned(borders))
  ends = forward.follow(slots, anchor, slots.size, borders)
  prove every start: Int, end: Int {
    if spells(tokens, slots, 0, slots.size, start, end) {
      has_border(starts, -start) and has_border(ends, end)
    }
  } by {
    spells_in_two(tokens, slots, 0, anchor, start, end)
    only_tokens_spell(tokens, slots, 0, start, end)
    prove every middle: Int {
      if spells(tokens, slots, 0, anchor, start, middle)
          and spells(tokens, slots, anchor, slots.size, middle, end) {
        fits(tokens, slots[anchor], middle)
          and backward.follows(slots, 0, anchor, -middle, -start)
          and forward.follows(slots, anchor, slots.size, middle, end)
      }
    }
  }

  if starts.size <= ends.size { (:forward, turned(starts)) } else { (:backward, turned(ends)) }
}

// Adds the passage of each run that leads from the origin, if the sieve accepts it.
fn add_passages(
  tokens: [Range?],
  slots: [Slot],
  sieve: Sieve,
  direction: Direction,
  origin: Border,
  edit found: List<Range>,
) {
  proved require are_in_order(tokens) and slots.any(slot => slot.min > 0)
  claim every passage: Range {
    found.has(passage)
      == ((old found).has(passage)
        or (sieve.admits(passage) and any run: Range {
          spells(tokens, slots, 0, slots.size, run.start, run.end)
            and is_passage_of(tokens, run, passage)
            and origin_of(direction, run.start, run.end) == origin
        }))
  }

  prove every run: Range {
    if spells(tokens, slots, 0, slots.size, run.start, run.end) {
      every place in run.start..run.end { tokens.get(place) is some(some(_)) }
    }
  } by {
    only_tokens_spell(tokens, slots, 0, run.start, run.end)
  }

  some(some(near)) = tokens.get(number_after(direction, origin)) else return
  walk = Walk { tokens, direction, reach: sieve.reach(near, direction) }
  borders = walk.follow(slots, 0, slots.size, [origin])
  prove every border in borders {
    walk.follows(slots, 0, slots.size, origin, border) and origin < border
  } by {
    only_tokens_spell(
      tokens,
      slots,
      0,
      run_start(direction, origin, border),
      run_end(direction, origin, border),
    )
  }

  prove every run: Range, passage: Range {
    if spells(tokens, slots, 0, slots.size, run.start, run.end)
        and is_passage_of(tokens, run, passage)
        and origin_of(direction, run.start, run.end) == origin
        and sieve.admits(passage) {
      has_border(borders, origin + run.end - run.start)
    }
  }

  for at, border in borders {
    invariant every passage: Range {
      found.has(passage)
        == ((old found).has(passage)
          or (sieve.admits(passage) and any run: Range {
            spells(tokens, slots, 0, slots.size, run.start, run.end)
              and is_passage_of(tokens, run, passage)
              and origin_of(direction, run.start, run.end) == origin
              and has_border(borders[..at], origin + run.end - run.start)
          }))
    }

    far = tokens[number_after(direction, border - 1)] else panic("a run only has tokens")
    passage = Range { start: min(near.start, far.start), end: max(near.end, far.end) }
    if sieve.accepts(passage) { found.push(passage) }
  }
}

// Any slot that has to take a token gives the same answer. The rarest gives it soonest.
fn choose_anchor(tokens: [Range?], slots: [Slot]) -> Size {
  require slots.any(slot => slot.min > 0)
  claim result < slots.size and slots[result].min > 0

  slots.find_min_by(slot => (slot.min == 0, slot.numbers?.size else tokens.size))
    else panic("a pattern has a slot")
}

// Returns each token that the slot can take.
pub fn Slot.select(self, tokens: [Range?]) -> RangeSet {
  claim every token: Range {
    result.ranges.has(token)
      == any number in 0..tokens.size { tokens[number] == token and fits(tokens, self, number) }
  }

  candidates = if @numbers is some(numbers) {
    numbers.filter_map(number => try tokens.get(number))
  } else {
    tokens.filter_map(token => token)
  }

  prove every number in 0..tokens.size {
    if tokens[number] is some(token) and fits(tokens, self, number) { candidates.has(token) }
  }

  prove every token in candidates {
    any number in 0..tokens.size {
      tokens[number] == token
        and (@numbers is none or (@numbers is some(numbers) and is_listed(numbers, number)))
    }
  }

  RangeSet.of(candidates.filter(token => @filters.all(filter => filter.accepts(token))))
}

fn Slot.accepts(self, tokens: [Range?], number: Int) -> Bool {
  claim result == fits(tokens, self, number)

  some(some(token)) = tokens.get(number) else return false
  if @numbers is some(numbers) and numbers.get(numbers.partition_point(n => n < number)) != number {
    return false
  }

  @filters.all(filter => filter.accepts(token))
}
