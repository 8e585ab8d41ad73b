// Finds runs of tokens that fit a pattern. The search starts at the pattern's rarest word and grows
// outward, so it only visits the tokens near that word.
//
// Tokens are numbered by their place in a list of their positions, where a none ends each document.
// A run is a Range of those numbers.
import ./ranges { Range, RangeSet }
import ./relations { Filter }

pub type TokenNumbers = List<Size> where it.is_sorted()

// One part of a pattern, which takes from `min` to `max` tokens.
pub data Slot {
  // The tokens that have one of the wanted words, or none if any word will do.
  numbers: TokenNumbers?,
  filters: List<Filter> = [],
  min: Size = 1,
  max: Size = 1,
}

pub fn find_runs(tokens: [Range?], slots: [Slot]) -> RangeSet {
  require slots.any(slot => slot.min > 0)

  anchor = choose_anchor(tokens, slots)
  var runs = fill_anchor(tokens, slots[anchor])
  for at in anchor + 1..slots.size { runs = grow_right(tokens, runs, slots[at]) }
  for at in reverse 0..anchor { runs = grow_left(tokens, runs, slots[at]) }
  runs
}

// Any slot that has to take a token gives the same answer. The rarest gives it soonest.
fn choose_anchor(tokens: [Range?], slots: [Slot]) -> Size {
  require slots.any(slot => slot.min > 0)

  slots.find_min_by(slot => (slot.min == 0, slot.numbers?.size else tokens.size))
    else panic("a pattern has a slot")
}

fn Slot.accepts(self, tokens: [Range?], number: Int) -> Bool {
  some(some(token)) = tokens.get(number) else return false
  if @numbers is some(numbers) and numbers.get(numbers.partition_point(n => n < number)) != number {
    return false
  }

  @filters.all(filter => filter.accepts(token))
}

fn fill_anchor(tokens: [Range?], slot: Slot) -> RangeSet {
  require slot.min > 0

  var runs = List<Range>()
  if slot.numbers is some(numbers) {
    for number in numbers { add_right(tokens, slot, number, number, edit runs) }
  } else {
    for number in 0..tokens.size { add_right(tokens, slot, number, number, edit runs) }
  }

  RangeSet.of(runs)
}

fn grow_right(tokens: [Range?], runs: RangeSet, slot: Slot) -> RangeSet {
  var grown = List<Range>()
  for run in runs.ranges { add_right(tokens, slot, run.start, run.end, edit grown) }
  RangeSet.of(grown)
}

fn grow_left(tokens: [Range?], runs: RangeSet, slot: Slot) -> RangeSet {
  var grown = List<Range>()
  for run in runs.ranges { add_left(tokens, slot, run, edit grown) }
  RangeSet.of(grown)
}

// Adds each run that's made by filling the slot after the tokens from `start` to `end`.
fn add_right(tokens: [Range?], slot: Slot, start: Size, end: Size, edit runs: List<Range>) {
  for count in 0..=slot.max {
    if count > 0 and not slot.accepts(tokens, end + count - 1) { return }
    if count >= slot.min { runs.push(Range { start, end: end + count }) }
  }
}

// Adds each run that's made by filling the slot before `run`.
fn add_left(tokens: [Range?], slot: Slot, run: Range, edit runs: List<Range>) {
  for count in 0..=slot.max {
    if count > 0 and not slot.accepts(tokens, run.start - count) { return }
    if count >= slot.min { runs.push(Range { start: run.start - count, end: run.end }) }
  }
}
