// Follows a pattern through the tokens, in either direction, from several places at once.
part of sequences

// A place between two tokens. Going forward it's the number of the second, and going backward it's
// minus that, so that every walk counts upward.
type Mark = Int where it > Int.min_value()

fn number_after(direction: Direction, mark: Mark) -> Int {
  if direction is :forward { mark } else { -mark - 1 }
}

// Returns the token as a walk in this direction sees it.
fn token_after(tokens: [Range?], direction: Direction, mark: Mark) -> Range? {
  some(some(token)) = tokens.get(number_after(direction, mark)) else return none
  direction.view(token)
}

// The run between two marks.
spec fn run_start(direction: Direction, a: Int, b: Int) -> Int {
  if direction is :forward { a } else { -b }
}

spec fn run_end(direction: Direction, a: Int, b: Int) -> Int {
  if direction is :forward { b } else { -a }
}

// The mark that a walk sets out from, to take a run.
spec fn origin_of(direction: Direction, start: Int, end: Int) -> Int {
  if direction is :forward { start } else { -end }
}

spec fn ascend(marks: [Mark]) -> Bool {
  every j in 0..marks.size {
    every i in 0..j { marks[i] <= marks[j] }
  }
}

spec fn has_mark(marks: [Mark], wanted: Int) -> Bool {
  any mark in marks { mark == wanted }
}

// Returns the same places, for a walk in the other direction.
fn turned(marks: [Mark]) -> List<Mark> {
  claim every mark in marks { has_mark(result, -mark) }
  claim if ascend(marks) { ascend(result) }

  List.filled_by(marks.size, at => -marks[marks.size - 1 - at])
}

// It stops at a token that lies outside `reach`.
type Walk { tokens: [Range?], direction: Direction, reach: Range = everywhere }

spec fn Walk.can_reach(self, start: Int, end: Int) -> Bool {
  every number in start..end {
    @tokens.get(number) is some(some(token)) and holds(token, :within, @reach)
  }
}

spec fn Walk.follows(self, slots: [Slot], first: Int, stop: Int, a: Int, b: Int) -> Bool {
  (start, end) = (run_start(@direction, a, b), run_end(@direction, a, b))
  spells(@tokens, slots, first, stop, start, end) and @can_reach(start, end)
}

spec fn Walk.passes(self, slot: Slot, a: Int, b: Int) -> Bool {
  every number in run_start(@direction, a, b)..run_end(@direction, a, b) {
    fits(@tokens, slot, number) and @tokens[number] is some(token) and holds(token, :within, @reach)
  }
}

spec fn Walk.crosses(self, slot: Slot, a: Int, b: Int) -> Bool {
  slot.min <= b - a <= slot.max and @passes(slot, a, b)
}

// Returns the marks that the slots from `first` up to `stop` lead to, from any of these.
fn Walk.follow(self, slots: [Slot], first: Size, stop: Size, take marks: List<Mark>) -> List<Mark> {
  proved require first <= stop <= slots.size and ascend(marks)
  claim ascend(result)
  claim every b: Int {
    has_mark(result, b) == any a in old marks { @follows(slots, first, stop, a, b) }
  }

  is_forward = @direction is :forward
  for done in 0..stop - first {
    invariant every b: Int {
      has_mark(marks, b) == any a in old marks { @follows_some(slots, first, stop, done, a, b) }
    }

    slot = slots[if is_forward { first + done } else { stop - 1 - done }]
    prove every a: Mark, b: Int {
      @follows_some(slots, first, stop, done + 1, a, b) == any middle: Int {
        @follows_some(slots, first, stop, done, a, middle) and @crosses(slot, middle, b)
      }
    } by {
      one_more_slot(self, slots, first, stop, done, a, b)
    }

    marks = @cross(slot, marks)
  }

  marks
}

// The same as `follows`, but only for the `count` slots that the walk comes to first.
spec fn Walk.follows_some(
  self,
  slots: [Slot],
  first: Int,
  stop: Int,
  count: Int,
  a: Int,
  b: Int,
) -> Bool {
  if @direction is :forward {
    @follows(slots, first, first + count, a, b)
  } else {
    @follows(slots, stop - count, stop, a, b)
  }
}

// Returns the marks that filling the slot leads to. Each mark carries on from where the one before
// it stopped, so their runs may overlap at no cost.
fn Walk.cross(self, slot: Slot, marks: [Mark]) -> List<Mark> {
  proved require ascend(marks)
  claim ascend(result)
  claim every b: Int {
    has_mark(result, b) == any a in marks { @crosses(slot, a, b) }
  }

  var reached = List<Mark>(), front = 0
  for at, mark in marks {
    // No run from an earlier mark goes past the front, and those that reach it have been listed.
    invariant ascend(reached) and every b in reached { b <= front }
    invariant every b: Int {
      has_mark(reached, b) == any a in marks[..at] { @crosses(slot, a, b) }
    }

    invariant at == 0
      or (0 <= front - marks[at - 1] <= slot.max and @passes(slot, marks[at - 1], front))

    spec earlier = reached

    if at == 0 or mark > front {
      front = mark
      if slot.min == 0 { reached.push(mark) }
    }

    while front - mark < slot.max and @can_pass(slot, front) {
      invariant every b: Int {
        has_mark(reached, b) == (has_mark(earlier, b) or mark + slot.min <= b <= front)
      }

      front += 1
      if front - mark >= slot.min { reached.push(front) }
    }
  }

  reached
}

fn Walk.can_pass(self, slot: Slot, mark: Mark) -> Bool {
  claim result == @passes(slot, mark, mark + 1)

  number = number_after(@direction, mark)
  some(some(token)) = @tokens.get(number) else return false
  @reach.start <= token.start and token.end <= @reach.end and slot.accepts(@tokens, number)
}
