// Lemmas about normalization.
part of tables

proof fn ordered_keeps_first_letter(tables: Tables, chars: [Char]) {
  require chars.size > 0 and tables.class_of(chars[0]) == 0
  decreases chars.size
  claim tables.ordered(chars)[0] == chars[0]

  if chars.size > 1 { ordered_keeps_first_letter(tables, chars[..chars.size - 1]) }
}

// No mark moves past a letter.
proof fn ordered_join(tables: Tables, a: [Char], b: [Char]) {
  require a.is_empty()
    or b.is_empty()
    or tables.class_of(a[a.size - 1]) == 0
    or tables.class_of(b[0]) == 0
  decreases b.size
  claim tables.ordered(a + b) == tables.ordered(a) + tables.ordered(b)

  if b.last() is some(last) {
    start = b[..b.size - 1]
    ordered_join(tables, a, start)
    prove (a + b)[..a.size + b.size - 1] == a + start
    if start.size > 0 and tables.class_of(b[0]) == 0 { ordered_keeps_first_letter(tables, start) }
    (left, right) = (tables.ordered(a), tables.ordered(start))
    prove tables.place_for(left + right, last) == left.size + tables.place_for(right, last)
  }
}

// Where each of `ordered(chars)` was in `chars`.
spec fn sources(tables: Tables, chars: [Char]) -> [Int] {
  claim result.size == chars.size

  last = chars.last() else return []
  earlier = sources(tables, chars[..chars.size - 1])
  at = tables.place_for(tables.ordered(chars[..chars.size - 1]), last)
  earlier[..at] + [chars.size - 1] + earlier[at..]
}

proof fn ordered_is_gathered(tables: Tables, chars: [Char]) {
  decreases chars.size
  claim is_gathered(tables.ordered(chars), chars, sources(tables, chars))

  if chars.last() is some(last) {
    start = chars[..chars.size - 1]
    ordered_is_gathered(tables, start)
  }
}

proof fn ordered_sorts_marks(tables: Tables, marks: [Char]) {
  require every mark in marks { tables.class_of(mark) != 0 }
  decreases marks.size

  spec sorted = tables.ordered(marks)
  spec places = sources(tables, marks)
  claim every j in 0..marks.size {
    every i in 0..j {
      tables.class_of(sorted[i]) <= tables.class_of(sorted[j])
        and (tables.class_of(sorted[i]) < tables.class_of(sorted[j]) or places[i] < places[j])
    }
  }

  if marks.size > 0 {
    ordered_sorts_marks(tables, marks[..marks.size - 1])
    ordered_is_gathered(tables, marks[..marks.size - 1])
  }
}

// Only one order of some marks is sorted by class and stable.
proof fn stable_sort_is_ordered(tables: Tables, sorted: [Char], marks: [Char]) {
  require every mark in marks { tables.class_of(mark) != 0 }
  require sorted.sorted((a, b) => tables.class_of(a) < tables.class_of(b))
  require keeps_ties(sorted, marks, (a, b) => tables.class_of(a) < tables.class_of(b))
  claim sorted == tables.ordered(marks)

  ordered_is_gathered(tables, marks)
  ordered_sorts_marks(tables, marks)
  keeps_ties_by_indexes(
    tables.ordered(marks),
    marks,
    sources(tables, marks),
    (a, b) => tables.class_of(a) < tables.class_of(b),
  )
  stable_sorts_agree(
    sorted,
    tables.ordered(marks),
    marks,
    (a, b) => tables.class_of(a) < tables.class_of(b),
  )
}

proof fn ordered_push(tables: Tables, chars: [Char], c: Char) {
  spec earlier = tables.ordered(chars)
  spec at = tables.place_for(earlier, c)
  claim tables.ordered(chars + [c]) == earlier[..at] + [c] + earlier[at..]
}

proof fn ordered_swap(tables: Tables, before: [Char], a: Char, b: Char) {
  require tables.moves_past(a, b)
  claim tables.ordered(before + [a, b]) == tables.ordered(before + [b, a])

  ordered_push(tables, before, a)
  ordered_push(tables, before, b)
  ordered_push(tables, before + [a], b)
  ordered_push(tables, before + [b], a)
  prove before + [a, b] == before + [a] + [b] and before + [b, a] == before + [b] + [a]
  earlier = tables.ordered(before)
  (at_a, at_b) = (tables.place_for(earlier, a), tables.place_for(earlier, b))
  prove at_a <= at_b
  prove tables.place_for(tables.ordered(before + [a]), b) == at_b + 1
  prove tables.place_for(tables.ordered(before + [b]), a) == at_a
}

proof fn nothing_to_decompose(tables: Tables, chars: [Char]) {
  require every c in chars { not tables.expansions.has(c) }
  claim tables.decomposed(chars) == chars
}

proof fn nothing_to_order(tables: Tables, chars: [Char]) {
  require every c in chars { tables.class_of(c) == 0 }
  decreases chars.size
  claim tables.ordered(chars) == chars

  if chars.size > 0 { nothing_to_order(tables, chars[..chars.size - 1]) }
}

proof fn nothing_to_normalize(tables: Tables, text: [u8]) {
  require is_utf8(text), every c in code_points(text) { not tables.is_listed(c) }
  claim tables.normal_form(text) == text

  nothing_to_decompose(tables, code_points(text))
  nothing_to_order(tables, code_points(text))
  encodes_back(text)
}

proof fn encodes_back(text: [u8]) {
  require is_utf8(text)
  decreases text.size
  claim encoded(code_points(text)) == text

  if code_points(text).first() is some(c) {
    next_code_point(text, 0)
    end = c.utf8_size()
    encodes_back(text[end..])
    utf8_one(Int(c))
    utf8_back(text[..end], utf8_of(Int(c)))
  }
}

proof fn expanded_same(a: Map<Char, List<Char>>, b: Map<Char, List<Char>>, chars: [Char]) {
  require every c in chars { expansion_of(a, c) == expansion_of(b, c) }
  claim expanded(a, chars) == expanded(b, chars)
}

proof fn one_more_follows(
  before: Map<Char, List<Char>>,
  after: Map<Char, List<Char>>,
  decompositions: Map<Char, Decomposition>,
  c: Char,
) {
  require follows(before, decompositions)
  require every other: Char { other == c or after.get(other) == before.get(other) }
  require decompositions.get(c) is some(parts)
    and after.get(c) is some(full)
    and (every part in parts { before.has(part) or not decompositions.has(part) })
    and full == expanded(before, parts)
    and 0 < full.size <= max_expansion_size
    and every part in full { not decompositions.has(part) }
  claim follows(after, decompositions)

  prove every done, parts in decompositions {
    if after.has(done) { expanded(before, parts) == expanded(after, parts) }
  } by {
    expanded_same(before, after, parts)
  }
}

pub proof fn code_points_cut(text: [u8], at: Int) {
  require is_utf8(text), text.is_boundary(at)
  claim is_utf8(text[..at]) and is_utf8(text[at..])
  claim code_points(text) == code_points(text[..at]) + code_points(text[at..])
  claim code_points(text[..at]).is_empty() == (at == 0)
  claim code_points(text[at..]).is_empty() == (at == text.size)

  utf8_chars_cut(text, at)
}

proof fn next_code_point(text: [u8], at: Int) {
  require is_utf8(text), text.is_boundary(at), at < text.size

  spec end = at + utf8_width(text[at])
  claim text.is_boundary(end) and utf8_whole(text, at)
  claim code_points(text[at..]).first() is some(c)
    and Int(c) == utf8_point(text, at)
    and c.utf8_size() == end - at
    and code_points(text[at..end]) == [c]
    and code_points(text[at..]) == [c] + code_points(text[end..])
}

// Each side of a cut is normalized by itself.
pub proof fn normal_form_cut(tables: Tables, text: [u8], at: Int) {
  require is_utf8(text), tables.is_cut(text, at)
  claim tables.normal_form(text) == tables.normal_form(text[..at]) + tables.normal_form(text[at..])

  code_points_cut(text, at)
  (a, b) = (code_points(text[..at]), code_points(text[at..]))

  ordered_join(tables, tables.decomposed(a), tables.decomposed(b))
}

proof fn encoded_is_text(chars: [Char]) {
  decreases chars.size
  claim is_utf8(encoded(chars)) and encoded(chars).size >= chars.size

  if chars.last() is some(last) {
    encoded_is_text(chars[..chars.size - 1])
    utf8_push(encoded(chars[..chars.size - 1]), Int(last))
  }
}

pub proof fn normal_form_is_text(tables: Tables, text: [u8]) {
  require is_utf8(text)
  claim is_utf8(tables.normal_form(text))
  claim tables.normal_form(text).is_empty() == text.is_empty()

  chars = code_points(text)
  encoded_is_text(tables.ordered(tables.decomposed(chars)))
}

// A cut inside a part of the text is a cut of the whole.
pub proof fn cut_of_part(tables: Tables, text: [u8], start: Int, end: Int, at: Int) {
  require is_utf8(text), text.is_boundary(start), text.is_boundary(end), start < at < end
  claim tables.is_cut(text[start..end], at - start) == tables.is_cut(text, at)
}

pub proof fn one_character_has_no_cut(tables: Tables, text: [u8], at: Int) {
  require is_utf8(text), tables.character_count(text) == 1, 0 < at < text.size
  claim not tables.is_cut(text, at)

  if text.is_boundary(at) { code_points_cut(text, at) }
}

pub proof fn has_characters(tables: Tables, text: [u8]) {
  require is_utf8(text)
  claim (tables.character_count(text) > 0) == (text.size > 0)
}

proof fn one_code_point(tables: Tables, text: [u8], c: Char) {
  require is_utf8(text), code_points(text) == [c], not tables.expansions.has(c)
  claim tables.normal_form(text) == text

  utf8_one(Int(c))
  utf8_back(text, utf8_of(Int(c)))
}

proof fn one_more_simple(tables: Tables, text: [u8], start: Int, at: Int, c: Char) {
  require is_utf8(text),
    tables.is_simple(text, start, at),
    tables.is_cut(text, start),
    at < text.size
  require code_points(text[at..]).first() == c, not tables.expansions.has(c)

  spec end = at + c.utf8_size()
  claim if tables.is_cut(text, end) { tables.is_simple(text, start, end) }

  next_code_point(text, at)
  one_code_point(tables, text[at..end], c)
  normal_form_cut(tables, text[start..end], at - start)
}
