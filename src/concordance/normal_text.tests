import random
import ./reference { Reference }
import ./samples { Letter }

fn offsets(text: Str, needle: Str) -> List<(Size, Size)> {
  tables = samples.tables()
  NormalText.new(text, tables).find(tables.normalize(needle)).map(range => (range.start, range.end))
}

test "offsets are the original's, where normalization changed the length" {
  expect offsets("caf\u{e9} cafe\u{301} caf\u{e9}", "caf\u{e9}") == [(0, 5), (6, 12), (13, 18)]
  expect offsets("\u{1ec7}\u{1ec7}t", "t") == [(6, 7)]
  expect offsets("e\u{302}\u{323} \u{ea}\u{323}", "\u{1ec7}") == [(0, 5), (6, 10)]
}

test "a match never starts or ends partway through a character" {
  text = each("caf\u{e9}s", "cafe\u{301}s")
  expect offsets(text, "cafe") == []
  expect offsets(text, "\u{301}s") == []
  expect offsets("e\u{323}\u{302}", "\u{1eb9}") == []
}

test "a character that decomposes into several letters is matched whole" {
  tables = Tables.new(Map(), Map.of_pairs([('\u{fb01}', "fi".char_list())]))
  text = NormalText.new("\u{fb01}n", tables)
  expect text.find("fin") == [Range { start: 0, end: 4 }]
  expect text.find("n") == [Range { start: 3, end: 4 }]
  expect text.find("f") == [] and text.find("in") == []
}

test "matches may overlap" {
  expect offsets("\u{e9}\u{e9}\u{e9}", "\u{e9}\u{e9}") == [(0, 4), (2, 6)]
}

type Letters = List<Letter> where it.size <= 12

test "every passage is found just where the original has its equal" (letters: Letters) {
  try_every_needle(samples.spell(letters), :standard)
}

test "every passage is found just where the original has its equal, with made-up tables" (
  seed: u64,
  letters: Letters,
) {
  var rng = random.new(seed)
  try_every_needle(samples.spell(letters), reference.made_up(edit rng))
}

fn try_every_needle(text: Str, rules: Reference) {
  normal = NormalText.new(text, rules.tables())
  cuts = rules.cuts(text)
  var places = Map<Text, List<Range>>()
  for at, start in cuts {
    for end in cuts[at + 1..] {
      places.get_or_insert(rules.normalize(text[start..end]), []).push(Range { start, end })
    }
  }

  // The needles are cut from the normalized text anywhere, so that many split a character.
  whole = rules.normalize(text)
  for start in 0..whole.size {
    for end in start + 1..=whole.size {
      needle = whole.slice(start, end) else continue
      expect normal.find(needle) == (places.get(needle) else [])
    }
  }
}
