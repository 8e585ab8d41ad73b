// Follows a pattern through the tokens, in either direction, from several places at once.
part of sequences

type Direction = forward | backward

// A place between two tokens. Going forward it's the number of the second, and going backward it's
// minus that, so that every walk counts upward.
type Mark = Int

fn Direction.number_after(self, mark: Mark) -> Int {
  if self is :forward { mark } else { -mark - 1 }
}

// Returns the same places, for a walk in the other direction.
fn turned(marks: [Mark]) -> List<Mark> {
  List.filled_by(marks.size, at => -marks[marks.size - 1 - at])
}

// It stops at a token that lies outside `reach`.
type Walk { tokens: [Range?], direction: Direction, reach: Range = everywhere }

// Returns the marks that the slots from `first` up to `stop` lead to, from any of these.
fn Walk.follow(self, slots: [Slot], first: Size, stop: Size, take marks: List<Mark>) -> List<Mark> {
  for done in 0..stop - first {
    marks =
      @cross(slots[if @direction is :forward { first + done } else { stop - 1 - done }], marks)
  }

  marks
}

// Returns the marks that filling the slot leads to. Each mark carries on from where the one before
// it stopped, so their runs may overlap at no cost.
fn Walk.cross(self, slot: Slot, marks: [Mark]) -> List<Mark> {
  var reached = List<Mark>(), front = 0
  for at, mark in marks {
    if at == 0 or mark > front {
      front = mark
      if slot.min == 0 { reached.push(mark) }
    }

    while front - mark < slot.max and @can_pass(slot, front) {
      front += 1
      if front - mark >= slot.min { reached.push(front) }
    }
  }

  reached
}

fn Walk.can_pass(self, slot: Slot, mark: Mark) -> Bool {
  number = @direction.number_after(mark)
  some(some(token)) = @tokens.get(number) else return false
  @reach.start <= token.start and token.end <= @reach.end and slot.accepts(@tokens, number)
}
