// Normalizes text by the tables: characters are decomposed, and then their accent marks are put in
// order. Nothing is recomposed.
part of tables

// What normalization means, for the claims here and in other modules.
pub spec fn Tables.normal_form(self, text: [u8]) -> [u8] {
  encoded(@ordered(@decomposed(code_points(text))))
}

pub spec fn code_points(text: [u8]) -> [Char] {
  utf8_chars(text)
    .map(code => if u32.of(code) is some(n) and Char.of(n) is some(c) { c } else { ' ' })
}

pub spec fn encoded(chars: [Char]) -> [u8] { chars.flat_map(c => utf8_of(Int(c))) }

pub spec fn Tables.parts_of(self, c: Char) -> [Char] { expansion_of(@expansions, c) }

pub spec fn Tables.decomposed(self, chars: [Char]) -> [Char] { expanded(@expansions, chars) }

spec fn expansion_of(expansions: Map<Char, List<Char>>, c: Char) -> [Char] {
  if expansions.get(c) is some(parts) { parts } else { [c] }
}

spec fn expanded(expansions: Map<Char, List<Char>>, chars: [Char]) -> [Char] {
  chars.flat_map(c => expansion_of(expansions, c))
}

// Each mark in turn moves back past the marks of a higher class.
pub spec fn Tables.ordered(self, chars: [Char]) -> [Char] {
  claim result.size == chars.size

  last = chars.last() else return []
  earlier = @ordered(chars[..chars.size - 1])
  at = @place_for(earlier, last)
  earlier[..at] + [last] + earlier[at..]
}

spec fn Tables.place_for(self, earlier: [Char], c: Char) -> Int {
  claim 0 <= result <= earlier.size
  claim result == 0 or not @moves_past(c, earlier[result - 1])
  claim every i in result..earlier.size { @moves_past(c, earlier[i]) }

  (earlier.find_last_where(other => not @moves_past(c, other)) else -1) + 1
}

spec fn Tables.moves_past(self, c: Char, earlier: Char) -> Bool {
  0 < @class_of(c) < @class_of(earlier)
}

// Two texts match if this gives the same result for both.
pub fn Tables.normalize(self, text: Str) -> Text {
  claim result == @normal_form(text)

  if @lists_none_of(text) {
    proof nothing_to_normalize(self, text)
    return text
  }

  var chars = List<Char>()
  chars.reserve(text.size)
  for c in text.chars {
    invariant chars + @decomposed(code_points(_rest)) == @decomposed(code_points(text))

    if @is_listed(c) and @expansions.get(c) is some(parts) {
      chars.extend(parts)
    } else {
      chars.push(c)
    }
  }

  @order_marks(edit chars)
  var normal = ""
  normal.reserve(text.size + chars.size)
  for at, c in chars {
    invariant normal == encoded(chars[..at])

    normal.push_char(c)
  }

  normal
}

fn Tables.lists_none_of(self, text: Str) -> Bool {
  claim if result {
    every c in code_points(text) { not @is_listed(c) }
  }

  for c in text.chars {
    invariant every d in code_points(text) { not @is_listed(d) or code_points(_rest).has(d) }

    if @is_listed(c) { return false }
  }

  true
}

// Sorts each run of marks by class. Marks of one class keep their order, which has a meaning.
fn Tables.order_marks(self, edit chars: [Char]) {
  claim chars == @ordered(old chars)

  var run_start = 0
  for at in 0..chars.size + 1 {
    invariant run_start <= at
    invariant chars
      == @ordered((old chars)[..min(run_start, chars.size)])
        + (old chars)[min(run_start, chars.size)..]
    invariant run_start == 0 or run_start > chars.size or @class_of((old chars)[run_start - 1]) == 0
    invariant every i in run_start..at { i < chars.size and @class_of((old chars)[i]) != 0 }

    if at < chars.size and @class_of(chars[at]) != 0 { continue }
    spec marks = (old chars)[run_start..at]
    prove chars[run_start..at] == marks
    if at - run_start > 1 { @sort_marks(edit chars[run_start..at]) }
    prove chars[run_start..at] == @ordered(marks)
    proof ordered_join(self, (old chars)[..run_start], marks)
    prove (old chars)[..at] == (old chars)[..run_start] + marks
    prove chars == @ordered((old chars)[..at]) + (old chars)[at..]
    prove if at < chars.size {
      @ordered((old chars)[..at + 1]) == @ordered((old chars)[..at]) + [(old chars)[at]]
    }

    run_start = at + 1
  }
}

fn Tables.sort_marks(self, edit marks: [Char]) {
  proved require every mark in marks { @class_of(mark) != 0 }
  claim marks == @ordered(old marks)

  marks.sort_by(mark => @class_of(mark))
  proof stable_sort_is_ordered(self, marks, old marks)
}

// Writing a code point as its parts never changes what a text matches.
pub proof fn decomposing_keeps_the_word(tables: Tables, before: [Char], c: Char, after: [Char]) {
  claim tables.decomposed(before + tables.parts_of(c) + after)
    == tables.decomposed(before + [c] + after)

  nothing_to_decompose(tables, tables.parts_of(c))
}

// Nor does swapping two neighboring marks of different classes.
pub proof fn swapping_keeps_the_word(
  tables: Tables,
  before: [Char],
  a: Char,
  b: Char,
  after: [Char],
) {
  require tables.moves_past(a, b)
  decreases after.size
  claim tables.ordered(before + [a, b] + after) == tables.ordered(before + [b, a] + after)

  if after.size > 0 {
    start = after[..after.size - 1]
    swapping_keeps_the_word(tables, before, a, b, start)
  } else {
    ordered_swap(tables, before, a, b)
  }
}

// A different word stays different. Ordering loses and adds nothing, leaves each letter where it
// is, and keeps the order of the marks in one class.
pub proof fn ordering_only_moves_marks(tables: Tables, chars: [Char], class: u8) {
  decreases chars.size
  claim tables.ordered(chars).filter(c => tables.class_of(c) == class)
    == chars.filter(c => tables.class_of(c) == class)
  claim every at in 0..chars.size {
    if tables.class_of(chars[at]) == 0 { tables.ordered(chars)[at] == chars[at] }
  }

  if chars.last() is some(last) {
    start = chars[..chars.size - 1]
    ordering_only_moves_marks(tables, start, class)
    earlier = tables.ordered(start)
    at = tables.place_for(earlier, last)
    prove earlier == earlier[..at] + earlier[at..]
    prove chars == start + [last]
    filter_join(earlier[..at], earlier[at..], c => tables.class_of(c) == class)
    filter_join(earlier[..at] + [last], earlier[at..], c => tables.class_of(c) == class)
    filter_join(earlier[..at], [last], c => tables.class_of(c) == class)
    if tables.class_of(last) == class {
      filter_none(earlier[at..], c => tables.class_of(c) == class)
    }
  }
}
