// Unicode normalization from the user's tables: characters are decomposed, and then their accent
// marks are put in order. Nothing is recomposed.
part proofs/tables

import bytes { Bytes }

pub type Tables {
  // The combining class of each mark. Any other code point has class 0.
  classes: Map<Char, u8>,
  expansions: Map<Char, List<Char>>,
  // These continue the character before them even if their class is 0, as vowel signs do.
  attached: Set<Char>,
  // By code point, whether either Map has it. Most aren't there, and this is quicker to ask.
  listed: List<Bool>,
  // The same for the Set.
  attached_flags: List<Bool>,
}
  claim are_full(@expansions)
  claim every c, _ in @classes { @listed.get(Int(c)) == true }
  claim every c, _ in @expansions { @listed.get(Int(c)) == true }
  claim every c: Char { (@attached_flags.get(Int(c)) == true) == @attached.has(c) }

type SavedTables {
  classes: Map<Char, u8>,
  expansions: Map<Char, List<Char>>,
  // An index that was saved without these goes by class alone, as it did when it was built.
  attached: Set<Char> = Set(),
}
  claim are_full(@expansions)

pub SavedTables is Bytes

pub Tables is StandIn {
  fn stand_in(self) -> SavedTables {
    SavedTables { classes: @classes, expansions: @expansions, attached: @attached }
  }

  fn from_stand_in(take saved: SavedTables) -> Tables? {
    Tables.of(saved.classes, saved.expansions, saved.attached)
  }
}

fn Tables.of(
  take classes: Map<Char, u8>,
  take expansions: Map<Char, List<Char>>,
  take attached: Set<Char>,
) -> Tables {
  proved require are_full(expansions)
  claim identical(result.classes, old classes) and identical(result.expansions, old expansions)
  claim identical(result.attached, old attached)

  listed = flags_for(classes.keys() + expansions.keys())
  attached_flags = flags_for(attached.keys())
  Tables { classes, expansions, attached, listed, attached_flags }
}

fn flags_for(chars: [Char]) -> List<Bool> {
  claim every c: Char { (result.get(Int(c)) == true) == chars.has(c) }

  var flags = List<Bool>()
  for at, c in chars {
    invariant every done: Char { (flags.get(Int(done)) == true) == chars[..at].has(done) }

    flags.grow_to(Int(c) + 1, false)
    flags[Int(c)] = true
  }

  flags
}

// Each expansion has some parts, and none of those has an expansion of its own.
spec fn are_full(expansions: Map<Char, List<Char>>) -> Bool {
  every _, parts in expansions {
    parts.size > 0 and every part in parts { not expansions.has(part) }
  }
}

// A character whose decomposition never ends, because it leads back to the character itself.
pub data CircularDecomposition { character: Char }

CircularDecomposition is Shown {
  fn text(self) -> Text {
    "the decomposition of {code_name(@character)} leads back to itself"
  }
}

// This limits new tables only, since an index that was saved with longer ones still has to open.
const max_expansion_size = 32

// A character whose full decomposition has more code points than that.
pub data LongDecomposition { character: Char }

LongDecomposition is Shown {
  fn text(self) -> Text {
    "the full decomposition of {code_name(@character)} is over the limit of "
      + "{max_expansion_size} code points"
  }
}

fn code_name(c: Char) -> Text { "U+{Int(c).hex(4).upper_ascii()}" }

pub type Decomposition = List<Char> where it.size > 0

// The parts of a decomposition may have decompositions of their own. `attached` has the code points
// that continue a character whatever their class, such as vowel signs.
pub fn Tables.new(
  take classes: Map<Char, u8>,
  decompositions: Map<Char, Decomposition>,
  take attached: Set<Char> = Set(),
) -> Tables {
  // The tables say what the user's do, and nothing else.
  claim if succeeds {
    every c: Char { result.class_of(c) == ((old classes).get(c) else 0) }
  }

  claim if succeeds {
    every c: Char {
      result.parts_of(c)
        == if decompositions.get(c) is some(parts) { result.decomposed(parts) } else { [c] }
    }
  }

  claim if succeeds {
    every c: Char {
      result.is_starter(c)
        == (result.parts_of(c).first() is some(first)
          and ((old classes).get(first) else 0) == 0
          and not (old attached).has(first))
    }
  }

  // However the decompositions nest, none grows past the limit.
  claim if succeeds {
    every c: Char { result.parts_of(c).size <= 32 }
  }

  var expansions = Map<Char, List<Char>>()
  for c, _ in decompositions {
    invariant every done, _ in decompositions { _rest.has(done) or expansions.has(done) }

    expand(c, decompositions, edit expansions)
  }

  Tables.of(classes, expansions, attached)
}

// What's true of the expansions that have been worked out so far.
spec fn follows(
  expansions: Map<Char, List<Char>>,
  decompositions: Map<Char, Decomposition>,
) -> Bool {
  every c, full in expansions {
    decompositions.get(c) is some(parts)
      and (every part in parts { expansions.has(part) or not decompositions.has(part) })
      and full == expanded(expansions, parts)
      and 0 < full.size <= max_expansion_size
      and every part in full { not decompositions.has(part) }
  }
}

// Adds the full decomposition of `root`, after those of its parts. It keeps its own stack, since
// the user's table decides how deep this goes.
fn expand(
  root: Char,
  decompositions: Map<Char, Decomposition>,
  edit expansions: Map<Char, List<Char>>,
) {
  proved require follows(expansions, decompositions)
  claim if succeeds { follows(expansions, decompositions) and expansions.has(root) }
  claim every c, _ in old expansions { expansions.has(c) }

  var path: List<Char> = [root], entered = Set.of([root])
  while path.last() is some(c) {
    invariant follows(expansions, decompositions)
    invariant expansions.has(root) or path.first() == root
    invariant every done, _ in old expansions { expansions.has(done) }

    parts = decompositions.get(c) else panic("only what decomposes is put on the path")

    // Each part adds a code point or more, so a long line is refused before it's followed.
    if parts.size > max_expansion_size { fail LongDecomposition { character: c } }
    if parts.first_where(part => decompositions.has(part) and not expansions.has(part))
        is some(next) {
      if entered.has(next) { fail CircularDecomposition { character: next } }
      entered.add(next)
      path.push(next)
      continue
    }

    var expansion = List<Char>()
    for at, part in parts {
      invariant expansion == expanded(expansions, parts[..at])
      invariant at == 0 or expansion.size > 0
      invariant every done in expansion { not decompositions.has(done) }

      if expansions.get(part) is some(full) { expansion.extend(full) } else { expansion.push(part) }
    }

    if expansion.size > max_expansion_size { fail LongDecomposition { character: c } }
    spec before = expansions
    expansions[c] = expansion
    proof one_more_follows(before, expansions, decompositions, c)
    _ = path.pop()
  }
}

fn Tables.is_listed(self, c: Char) -> Bool { @listed.get(Int(c)) == true }

fn Tables.is_attached(self, c: Char) -> Bool {
  claim result == @attached.has(c)

  @attached_flags.get(Int(c)) == true
}

fn Tables.class_of(self, c: Char) -> u8 {
  claim result == (@classes.get(c) else 0)

  if @is_listed(c) { @classes.get(c) else 0 } else { 0 }
}

// What normalization means, for the claims here and in other modules.
pub spec fn Tables.normal_form(self, text: [u8]) -> [u8] {
  encoded(@ordered(@decomposed(code_points(text))))
}

pub spec fn code_points(text: [u8]) -> [Char] {
  utf8_chars(text)
    .map(code => if u32.of(code) is some(n) and Char.of(n) is some(c) { c } else { ' ' })
}

pub spec fn encoded(chars: [Char]) -> [u8] { chars.flat_map(c => utf8_of(Int(c))) }

pub spec fn Tables.parts_of(self, c: Char) -> [Char] { expansion_of(@expansions, c) }

pub spec fn Tables.decomposed(self, chars: [Char]) -> [Char] { expanded(@expansions, chars) }

spec fn expansion_of(expansions: Map<Char, List<Char>>, c: Char) -> [Char] {
  if expansions.get(c) is some(parts) { parts } else { [c] }
}

spec fn expanded(expansions: Map<Char, List<Char>>, chars: [Char]) -> [Char] {
  chars.flat_map(c => expansion_of(expansions, c))
}

// Each mark in turn moves back past the marks of a higher class.
pub spec fn Tables.ordered(self, chars: [Char]) -> [Char] {
  claim result.size == chars.size

  last = chars.last() else return []
  earlier = @ordered(chars[..chars.size - 1])
  at = @place_for(earlier, last)
  earlier[..at] + [last] + earlier[at..]
}

spec fn Tables.place_for(self, earlier: [Char], c: Char) -> Int {
  claim 0 <= result <= earlier.size
  claim result == 0 or not @moves_past(c, earlier[result - 1])
  claim every i in result..earlier.size { @moves_past(c, earlier[i]) }

  (earlier.find_last_where(other => not @moves_past(c, other)) else -1) + 1
}

spec fn Tables.moves_past(self, c: Char, earlier: Char) -> Bool {
  0 < @class_of(c) < @class_of(earlier)
}

// Two texts match if this gives the same result for both.
pub fn Tables.normalize(self, text: Str) -> Text {
  claim result == @normal_form(text)

  if @lists_none_of(text) {
    proof nothing_to_normalize(self, text)
    return text
  }

  var chars = List<Char>()
  chars.reserve(text.size)
  for c in text.chars {
    invariant chars + @decomposed(code_points(_rest)) == @decomposed(code_points(text))

    if @is_listed(c) and @expansions.get(c) is some(parts) {
      chars.extend(parts)
    } else {
      chars.push(c)
    }
  }

  @order_marks(edit chars)
  var normal = ""
  normal.reserve(text.size + chars.size)
  for at, c in chars {
    invariant normal == encoded(chars[..at])

    normal.push_char(c)
  }

  normal
}

fn Tables.lists_none_of(self, text: Str) -> Bool {
  claim if result {
    every c in code_points(text) { not @is_listed(c) }
  }

  for c in text.chars {
    invariant every d in code_points(text) { not @is_listed(d) or code_points(_rest).has(d) }

    if @is_listed(c) { return false }
  }

  true
}

// Sorts each run of marks by class. Marks of one class keep their order, which has a meaning.
fn Tables.order_marks(self, edit chars: [Char]) {
  claim chars == @ordered(old chars)

  var run_start = 0
  for at in 0..chars.size + 1 {
    invariant run_start <= at
    invariant chars
      == @ordered((old chars)[..min(run_start, chars.size)])
        + (old chars)[min(run_start, chars.size)..]
    invariant run_start == 0 or run_start > chars.size or @class_of((old chars)[run_start - 1]) == 0
    invariant every i in run_start..at { i < chars.size and @class_of((old chars)[i]) != 0 }

    if at < chars.size and @class_of(chars[at]) != 0 { continue }
    spec marks = (old chars)[run_start..at]
    prove chars[run_start..at] == marks
    if at - run_start > 1 { @sort_marks(edit chars[run_start..at]) }
    prove chars[run_start..at] == @ordered(marks)
    proof ordered_join(self, (old chars)[..run_start], marks)
    prove (old chars)[..at] == (old chars)[..run_start] + marks
    prove chars == @ordered((old chars)[..at]) + (old chars)[at..]
    prove if at < chars.size {
      @ordered((old chars)[..at + 1]) == @ordered((old chars)[..at]) + [(old chars)[at]]
    }

    run_start = at + 1
  }
}

fn Tables.sort_marks(self, edit marks: [Char]) {
  proved require every mark in marks { @class_of(mark) != 0 }
  claim marks == @ordered(old marks)

  marks.sort_by(mark => @class_of(mark))
  proof stable_sort_is_ordered(self, marks, old marks)
}

// Writing a code point as its parts never changes what a text matches.
pub proof fn decomposing_keeps_the_word(tables: Tables, before: [Char], c: Char, after: [Char]) {
  claim tables.decomposed(before + tables.parts_of(c) + after)
    == tables.decomposed(before + [c] + after)

  nothing_to_decompose(tables, tables.parts_of(c))
}

// Nor does swapping two neighboring marks of different classes.
pub proof fn swapping_keeps_the_word(
  tables: Tables,
  before: [Char],
  a: Char,
  b: Char,
  after: [Char],
) {
  require tables.moves_past(a, b)
  decreases after.size
  claim tables.ordered(before + [a, b] + after) == tables.ordered(before + [b, a] + after)

  if after.size > 0 {
    start = after[..after.size - 1]
    swapping_keeps_the_word(tables, before, a, b, start)
  } else {
    ordered_swap(tables, before, a, b)
  }
}

// A different word stays different. Ordering loses and adds nothing, leaves each letter where it
// is, and keeps the order of the marks in one class.
pub proof fn ordering_only_moves_marks(tables: Tables, chars: [Char], class: u8) {
  decreases chars.size
  claim tables.ordered(chars).filter(c => tables.class_of(c) == class)
    == chars.filter(c => tables.class_of(c) == class)
  claim every at in 0..chars.size {
    if tables.class_of(chars[at]) == 0 { tables.ordered(chars)[at] == chars[at] }
  }

  if chars.last() is some(last) {
    start = chars[..chars.size - 1]
    ordering_only_moves_marks(tables, start, class)
    earlier = tables.ordered(start)
    at = tables.place_for(earlier, last)
    prove earlier == earlier[..at] + earlier[at..]
    prove chars == start + [last]
    filter_join(earlier[..at], earlier[at..], c => tables.class_of(c) == class)
    filter_join(earlier[..at] + [last], earlier[at..], c => tables.class_of(c) == class)
    filter_join(earlier[..at], [last], c => tables.class_of(c) == class)
    if tables.class_of(last) == class {
      filter_none(earlier[at..], c => tables.class_of(c) == class)
    }
  }
}

// A character, as a reader sees one, is a code point with the marks and signs that follow it.
pub spec fn Tables.character_count(self, text: [u8]) -> Int {
  chars = code_points(text)
  chars.count(c => @is_starter(c)) + Int(chars.first() is some(c) and not @is_starter(c))
}

// Whether the text can be cut there without parting a mark or a sign from what it follows.
pub spec fn Tables.is_cut(self, text: [u8], at: Int) -> Bool {
  text.is_boundary(at)
    and (at == 0
      or at == text.size
      or (code_points(text[at..]).first() is some(c) and @is_starter(c)))
}

spec fn Tables.is_starter(self, c: Char) -> Bool {
  @parts_of(c).first() is some(first) and @class_of(first) == 0 and not @attached.has(first)
}

fn Tables.starts_character(self, c: Char) -> Bool {
  claim result == @is_starter(c)

  if not @is_listed(c) { return not @is_attached(c) }
  first = if @expansions.get(c) is some([part, ..]) { part } else { c }
  @class_of(first) == 0 and not @is_attached(first)
}

// Returns the start of the text, up to `count` characters long.
pub fn Tables.first_characters(self, text: Str, count: Size) -> Str {
  from text
  claim text.starts_with(result) and @is_cut(text, result.size)
  claim @character_count(result) == min(count, @character_count(text))

  var size = 0, seen = 0
  for c in text.chars {
    invariant text.is_boundary(size) and _rest == text.bytes[size..]
    invariant seen == @character_count(text.bytes[..size]) and seen <= count

    proof next_code_point(text, size)
    prove c == code_points(text.bytes[size..])[0]
    proof code_points_cut(text, size)
    proof code_points_cut(text.bytes[..size + c.utf8_size()], size)
    if size == 0 or @starts_character(c) { seen += 1 }
    if seen > count { break }
    size += c.utf8_size()
  }

  text[..size]
}

// Returns the end of the text, up to `count` characters long.
pub fn Tables.last_characters(self, text: Str, count: Size) -> Str {
  from text
  claim text.ends_with(result) and @is_cut(text, text.size - result.size)
  claim @character_count(result) == min(count, @character_count(text))

  var rest = text, seen = 0
  while seen < count and rest.next_back() is some(c) {
    invariant text.is_boundary(rest.size) and rest == text.bytes[..rest.size]
    invariant seen == code_points(text.bytes[rest.size..]).count(later => @is_starter(later))
      and seen <= count
    invariant seen < count
      or rest.size == text.size
      or (code_points(text.bytes[rest.size..]).first() is some(first) and @is_starter(first))

    if @starts_character(c) { seen += 1 }
  }

  proof code_points_cut(text, rest.size)
  text[rest.size..]
}

// Moves an offset that's inside a character back to that character's start.
pub fn Tables.cut_at_or_before(self, text: Str, at: Size) -> Size {
  claim result <= at and @is_cut(text, result)
  claim every other in result + 1..=at { not @is_cut(text, other) }

  if @can_cut(text, at) { at } else { at - @last_characters(text[..at], 1).size }
}

// Moves an offset that's inside a character on to that character's end.
pub fn Tables.cut_at_or_after(self, text: Str, at: Size) -> Size {
  claim result >= at and @is_cut(text, result)
  claim every other in at..result { not @is_cut(text, other) }

  if @can_cut(text, at) { at } else { at + @first_characters(text[at..], 1).size }
}

fn Tables.can_cut(self, text: Str, at: Size) -> Bool {
  claim result == @is_cut(text, at)

  next = text[at..].chars.first() else return true
  at == 0 or @starts_character(next)
}

// From `start` to `end`, each code point is a whole character that normalization leaves alone.
pub spec fn Tables.is_simple(self, text: [u8], start: Int, end: Int) -> Bool {
  0 <= start <= end and text.is_boundary(end) and every at in start..=end {
    if text.is_boundary(at) {
      @is_cut(text, at) and @normal_form(text[start..at]) == text[start..at]
    }
  }
}

// Moves on from `start`, and stops before the first character that has a code point in the tables.
pub fn Tables.skip_simple(self, text: Str, start: Size) -> Size {
  proved require @is_cut(text, start)
  claim @is_simple(text, start, result)

  var previous = start, at = start
  for c in text[start..].chars {
    invariant text.is_boundary(at) and _rest == text.bytes[at..]
    invariant @is_simple(text, start, previous)
    invariant if @is_cut(text, at) { @is_simple(text, start, at) }

    if @is_listed(c) or @is_attached(c) {
      return if @starts_character(c) { at } else { previous }
    }

    proof one_more_simple(self, text, start, at, c)
    (previous, at) = (at, at + c.utf8_size())
  }

  at
}
