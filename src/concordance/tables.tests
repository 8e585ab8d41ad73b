fn with_decompositions(pairs: [(Char, Str)]) -> Tables {
  classes = Map<Char, u8>.of_pairs([('\u{301}', 230), ('\u{302}', 230), ('\u{323}', 220)])
  var decompositions = Map<Char, Decomposition>()
  for (c, parts) in pairs { decompositions[c] = parts.char_list() }
  Tables.new(classes, decompositions)
}

test "a character is decomposed all the way, whatever the table's order" {
  tables = with_decompositions([('\u{1ec7}', "\u{1eb9}\u{302}"), ('\u{1eb9}', "e\u{323}")])
  expect tables.normalize("Vi\u{1ec7}t") == "Vie\u{323}\u{302}t"
}

test "marks are ordered by class, but never past a letter or within a class" {
  tables = with_decompositions([('\u{e9}', "e\u{301}")])
  expect tables.normalize("\u{e9}\u{323}") == "e\u{323}\u{301}"
  expect tables.normalize("\u{301}\u{323}") == "\u{323}\u{301}"
  expect tables.normalize("a\u{301}e\u{323}") == "a\u{301}e\u{323}"
  expect tables.normalize("a\u{302}\u{301}\u{323}") == "a\u{323}\u{302}\u{301}"
}

test "only the tables are used, and nothing is recomposed" {
  tables = with_decompositions([('\u{e9}', "e\u{301}")])
  expect tables.normalize("\u{e8}e\u{301}") == "\u{e8}e\u{301}"
}

test "a circular decomposition is refused, and a shared part isn't" {
  expect with_decompositions([('a', "xa")]) fails CircularDecomposition { character: 'a' }
  expect with_decompositions([('a', "b"), ('b', "c"), ('c', "xb")]) fails CircularDecomposition {
    character: 'b',
  }

  expect with_decompositions([('a', "bcb"), ('b', "c"), ('c', "x")]).normalize("a") == "xxx"
}

test "a full decomposition may have 32 code points, and no more" {
  half = "x".repeat(16)
  expect with_decompositions([('a', half + half)]).normalize("a") == half + half
  expect with_decompositions([('a', "bb"), ('b', half)]).normalize("a") == half + half
  expect with_decompositions([
    ('a', each(half + half + "x", "bbx")),
    ('b', half),
  ]) fails LongDecomposition { character: 'a' }
}

test "a long chain of decompositions is followed to its end" {
  var decompositions = Map<Char, Decomposition>()
  for code in u32(0x10000)..0x20000 { decompositions[try Char.of(code)] = [try Char.of(code + 1)] }
  expect Tables.new(Map(), decompositions).normalize("\u{10000}") == "\u{20000}"
}

test "characters are counted with their marks" {
  tables = with_decompositions([('\u{e9}', "e\u{301}"), ('\u{341}', "\u{301}")])
  text = "\u{301}a\u{341}\u{323}\u{e9}"
  expect [0, 1, 2, 3, 4].map(count => "{tables.first_characters(text, count)}")
    == ["", "\u{301}", "\u{301}a\u{341}\u{323}", text, text]
  expect [0, 1, 2, 3, 4].map(count => "{tables.last_characters(text, count)}")
    == ["", "\u{e9}", "a\u{341}\u{323}\u{e9}", text, text]
}

test "saved tables whose decompositions are empty or unfinished aren't read" {
  good = with_decompositions([('a', "b"), ('c', "d")])
  saved = bytes.encode(good)
  expect bytes.try_decode<Tables>(saved) == good

  // A list of one letter is saved as the byte 65, and then the letter.
  expect bytes.try_decode<Tables>(saved.replace([65, 'b'], [65, 'x'])) is not none
  expect bytes.try_decode<Tables>(saved.replace([65, 'b'], [65, 'c'])) is none
  expect bytes.try_decode<Tables>(saved.replace([65, 'b'], [64])) is none
}
