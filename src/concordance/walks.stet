// Follows a pattern through the tokens, in either direction, from several places at once.
part of sequences

// The place between two tokens. Going forward it's the number of the second, and going backward
// it's minus that, so that every walk counts upward.
type Border = Int where it > Int.min_value()

fn number_after(direction: Direction, border: Border) -> Int {
  if direction is :forward { border } else { -border - 1 }
}

// Returns the token as a walk in this direction sees it.
fn token_after(tokens: [Range?], direction: Direction, border: Border) -> Range? {
  some(some(token)) = tokens.get(number_after(direction, border)) else return none
  direction.view(token)
}

// The run between two borders.
spec fn run_start(direction: Direction, a: Int, b: Int) -> Int {
  if direction is :forward { a } else { -b }
}

spec fn run_end(direction: Direction, a: Int, b: Int) -> Int {
  if direction is :forward { b } else { -a }
}

// The border that a walk sets out from, to take a run.
spec fn origin_of(direction: Direction, start: Int, end: Int) -> Int {
  if direction is :forward { start } else { -end }
}

spec fn ascend(borders: [Border]) -> Bool {
  every j in 0..borders.size {
    every i in 0..j { borders[i] <= borders[j] }
  }
}

spec fn has_border(borders: [Border], wanted: Int) -> Bool {
  any border in borders { border == wanted }
}

// Returns the same places, for a walk in the other direction.
fn turned(borders: [Border]) -> List<Border> {
  claim every border in borders { has_border(result, -border) }
  claim if ascend(borders) { ascend(result) }

  List.filled_by(borders.size, at => -borders[borders.size - 1 - at])
}

// It stops at a token that lies outside `reach`.
type Walk { tokens: [Range?], direction: Direction, reach: Range = everywhere }

spec fn Walk.can_reach(self, start: Int, end: Int) -> Bool {
  every number in start..end {
    @tokens.get(number) is some(some(token)) and holds(token, :within, @reach)
  }
}

spec fn Walk.follows(self, slots: [Slot], first: Int, stop: Int, a: Int, b: Int) -> Bool {
  (start, end) = (run_start(@direction, a, b), run_end(@direction, a, b))
  spells(@tokens, slots, first, stop, start, end) and @can_reach(start, end)
}

spec fn Walk.passes(self, slot: Slot, a: Int, b: Int) -> Bool {
  every number in run_start(@direction, a, b)..run_end(@direction, a, b) {
    fits(@tokens, slot, number) and @tokens[number] is some(token) and holds(token, :within, @reach)
  }
}

spec fn Walk.crosses(self, slot: Slot, a: Int, b: Int) -> Bool {
  slot.min <= b - a <= slot.max and @passes(slot, a, b)
}

// Returns the borders that the slots from `first` up to `stop` lead to, from any of these.
fn Walk.follow(
  self,
  slots: [Slot],
  first: Size,
  stop: Size,
  take borders: List<Border>,
) -> List<Border> {
  proved require first <= stop <= slots.size and ascend(borders)
  claim ascend(result)
  claim every b: Int {
    has_border(result, b) == any a in old borders { @follows(slots, first, stop, a, b) }
  }

  is_forward = @direction is :forward
  for done in 0..stop - first {
    invariant every b: Int {
      has_border(borders, b)
        == any a in old borders { @follows_some(slots, first, stop, done, a, b) }
    }

    slot = slots[if is_forward { first + done } else { stop - 1 - done }]
    prove every a: Border, b: Int {
      @follows_some(slots, first, stop, done + 1, a, b) == any middle: Int {
        @follows_some(slots, first, stop, done, a, middle) and @crosses(slot, middle, b)
      }
    } by {
      one_more_slot(self, slots, first, stop, done, a, b)
    }

    borders = @cross(slot, borders)
  }

  borders
}

// The same as `follows`, but only for the `count` slots that the walk comes to first.
spec fn Walk.follows_some(
  self,
  slots: [Slot],
  first: Int,
  stop: Int,
  count: Int,
  a: Int,
  b: Int,
) -> Bool {
  if @direction is :forward {
    @follows(slots, first, first + count, a, b)
  } else {
    @follows(slots, stop - count, stop, a, b)
  }
}

// Returns the borders that filling the slot leads to. Each border carries on from where the one
// before it stopped, so their runs may overlap at no cost.
fn Walk.cross(self, slot: Slot, borders: [Border]) -> List<Border> {
  proved require ascend(borders)
  claim ascend(result)
  claim every b: Int {
    has_border(result, b) == any a in borders { @crosses(slot, a, b) }
  }

  var reached = List<Border>(), front = 0
  for at, border in borders {
    // No run from an earlier border goes past the front, and those that reach it have been listed.
    invariant ascend(reached) and every b in reached { b <= front }
    invariant every b: Int {
      has_border(reached, b) == any a in borders[..at] { @crosses(slot, a, b) }
    }

    invariant at == 0
      or (0 <= front - borders[at - 1] <= slot.max and @passes(slot, borders[at - 1], front))

    spec earlier = reached

    if at == 0 or border > front {
      front = border
      if slot.min == 0 { reached.push(border) }
    }

    while front - border < slot.max and @can_pass(slot, front) {
      invariant every b: Int {
        has_border(reached, b) == (has_border(earlier, b) or border + slot.min <= b <= front)
      }

      front += 1
      if front - border >= slot.min { reached.push(front) }
    }
  }

  reached
}

fn Walk.can_pass(self, slot: Slot, border: Border) -> Bool {
  claim result == @passes(slot, border, border + 1)

  number = number_after(@direction, border)
  some(some(token)) = @tokens.get(number) else return false
  @reach.start <= token.start and token.end <= @reach.end and slot.accepts(@tokens, number)
}
