// Lemmas about normalization.
part of tables

proof fn ordered_keeps_first_letter(tables: Tables, chars: [Char]) {
  require chars.size > 0 and tables.class_of(chars[0]) == 0
  decreases chars.size
  claim tables.ordered(chars)[0] == chars[0]

  if chars.size > 1 { ordered_keeps_first_letter(tables, chars[..chars.size - 1]) }
}

// No mark moves past a letter.
proof fn ordered_join(tables: Tables, a: [Char], b: [Char]) {
  require a.is_empty()
    or b.is_empty()
    or tables.class_of(a[a.size - 1]) == 0
    or tables.class_of(b[0]) == 0
  decreases b.size
  claim tables.ordered(a + b) == tables.ordered(a) + tables.ordered(b)

  if b.last() is some(last) {
    start = b[..b.size - 1]
    ordered_join(tables, a, start)
    prove (a + b)[..a.size + b.size - 1] == a + start
    if start.size > 0 and tables.class_of(b[0]) == 0 { ordered_keeps_first_letter(tables, start) }
    (left, right) = (tables.ordered(a), tables.ordered(start))
    prove tables.place_for(left + right, last) == left.size + tables.place_for(right, last)
  }
}

// Where each of `ordered(chars)` was in `chars`.
spec fn sources(tables: Tables, chars: [Char]) -> [Int] {
  claim result.size == chars.size

  last = chars.last() else return []
  earlier = sources(tables, chars[..chars.size - 1])
  at = tables.place_for(tables.ordered(chars[..chars.size - 1]), last)
  earlier[..at] + [chars.size - 1] + earlier[at..]
}

proof fn ordered_is_gathered(tables: Tables, chars: [Char]) {
  decreases chars.size
  claim is_gathered(tables.ordered(chars), chars, sources(tables, chars))

  if chars.last() is some(last) {
    start = chars[..chars.size - 1]
    ordered_is_gathered(tables, start)
    earlier = sources(tables, start)
    at = tables.place_for(tables.ordered(start), last)
    prove earlier == earlier[..at] + earlier[at..]
    prove earlier.count_of(start.size) == 0
    prove every source in 0..chars.size {
      sources(tables, chars).count_of(source)
        == earlier.count_of(source) + Int(source == start.size)
    }
  }
}

proof fn ordered_sorts_marks(tables: Tables, marks: [Char]) {
  require every mark in marks { tables.class_of(mark) != 0 }
  decreases marks.size

  spec sorted = tables.ordered(marks)
  spec places = sources(tables, marks)
  claim every j in 0..marks.size {
    every i in 0..j {
      tables.class_of(sorted[i]) <= tables.class_of(sorted[j])
        and (tables.class_of(sorted[i]) < tables.class_of(sorted[j]) or places[i] < places[j])
    }
  }

  if marks.size > 0 {
    ordered_sorts_marks(tables, marks[..marks.size - 1])
    ordered_is_gathered(tables, marks[..marks.size - 1])
  }
}

// Only one order of some marks is sorted by class and stable.
proof fn stable_sort_is_ordered(tables: Tables, sorted: [Char], marks: [Char]) {
  require every mark in marks { tables.class_of(mark) != 0 }
  require sorted.sorted((a, b) => tables.class_of(a) < tables.class_of(b))
  require keeps_ties(sorted, marks, (a, b) => tables.class_of(a) < tables.class_of(b))
  claim sorted == tables.ordered(marks)

  ordered_is_gathered(tables, marks)
  ordered_sorts_marks(tables, marks)
  keeps_ties_by_indexes(
    tables.ordered(marks),
    marks,
    sources(tables, marks),
    (a, b) => tables.class_of(a) < tables.class_of(b),
  )
  stable_sorts_agree(
    sorted,
    tables.ordered(marks),
    marks,
    (a, b) => tables.class_of(a) < tables.class_of(b),
  )
}
