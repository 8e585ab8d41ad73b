// In these tests each letter is a token, and a bar ends a document.
fn word(text: Str, letter: u8, min: Size = 1, max: Size = 1) -> Slot {
  var numbers = List<Size>()
  for at, each_letter in text.bytes {
    if each_letter == letter { numbers.push(at) }
  }

  Slot { numbers, min, max }
}

fn gap(min: Size, max: Size) -> Slot { Slot { numbers: none, min, max } }

fn found(text: Str, slots: [Slot]) -> List<(Size, Size)> {
  tokens: List<Range?> = List.filled_by(text.size, at => if text[at] == '|' {
    none
  } else {
    Range { start: at, end: at + 1 }
  })

  find_passages(tokens, slots, Sieve.new()).ranges.map(run => (run.start, run.end))
}

test "a run grows both ways from its rarest word" {
  text = "abaabab"
  slots = [word(text, 'a'), word(text, 'b'), word(text, 'a')]
  expect found(text, slots) == [(0, 3), (3, 6)]
}

test "a repeat takes each count in its range" {
  text = "aaab"
  expect found(text, [word(text, 'a', 0, 2), word(text, 'b')]) == [(1, 4), (2, 4), (3, 4)]
  expect found(text, [word(text, 'a', 2, 3)]) == [(0, 2), (0, 3), (1, 3)]
}

test "a run that fits in several ways is found once" {
  text = "abbc"
  expect found(text, [word(text, 'a'), gap(0, 2), word(text, 'b'), gap(0, 2), word(text, 'c')])
    == [(0, 4)]
}

test "an optional word that never occurs doesn't stop the search" {
  expect found("a", [word("a", 'z', 0, 1), word("a", 'a')]) == [(0, 1)]
}

test "a run stays inside one document" {
  text = "xa|bx|"
  expect found(text, [word(text, 'a'), gap(0, 1 << 56)]) == [(1, 2)]
  expect found(text, [gap(0, 1 << 56), word(text, 'b')]) == [(3, 4)]
}

test "a slot's filter tests each of its tokens" {
  inside = Filter.new(:within, false, RangeSet.of([Range { start: 1, end: 3 }]))
  expect found("aaaa", [gap(1, 1), Slot { ..gap(1, 3), filters: [inside] }])
    == [(0, 2), (0, 3), (1, 3)]
}
