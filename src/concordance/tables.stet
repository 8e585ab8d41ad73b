// Unicode normalization from the user's tables: characters are decomposed, and then their accent
// marks are put in order. Nothing is recomposed.
import bytes { Bytes }

pub type Tables {
  // The combining class of each mark. Any other code point has class 0.
  classes: Map<Char, u8>,
  // Full decompositions, so none of the parts has one of its own.
  expansions: Map<Char, List<Char>>,
}

pub Tables is Bytes

// A character whose decomposition never ends, because it leads back to the character itself.
pub data CircularDecomposition { character: Char }

CircularDecomposition is Shown {
  fn text(self) -> Text {
    "the decomposition of {code_name(@character)} leads back to itself"
  }
}

fn code_name(c: Char) -> Text { "U+{Int(c).hex(4).upper_ascii()}" }

pub type Decomposition = List<Char> where it.size > 0

// The parts of a decomposition may have decompositions of their own.
pub fn Tables.new(take classes: Map<Char, u8>, decompositions: Map<Char, Decomposition>) -> Tables {
  var expansions = Map<Char, List<Char>>()
  for c, _ in decompositions { expand(c, decompositions, edit expansions) }
  Tables { classes, expansions }
}

// Adds the full decomposition of `root`, after those of its parts. It keeps its own stack, since
// the user's table decides how deep this goes.
fn expand(
  root: Char,
  decompositions: Map<Char, Decomposition>,
  edit expansions: Map<Char, List<Char>>,
) {
  var path: List<Char> = [root], entered = Set.of([root])
  while path.last() is some(c) {
    parts = decompositions.get(c) else panic("only what decomposes is put on the path")
    if parts.first_where(part => decompositions.has(part) and not expansions.has(part))
        is some(next) {
      if entered.has(next) { fail CircularDecomposition { character: next } }
      entered.add(next)
      path.push(next)
      continue
    }

    var expansion = List<Char>()
    for part in parts {
      if expansions.get(part) is some(full) { expansion.extend(full) } else { expansion.push(part) }
    }

    expansions[c] = expansion
    _ = path.pop()
  }
}

fn Tables.class_of(self, c: Char) -> u8 { @classes.get(c) else 0 }

// Two texts match if this gives the same result for both.
pub fn Tables.normalize(self, text: Str) -> Text {
  var chars = List<Char>()
  for c in text.chars {
    if @expansions.get(c) is some(parts) { chars.extend(parts) } else { chars.push(c) }
  }

  @order_marks(edit chars)
  var normal = ""
  for c in chars { normal.push_char(c) }
  normal
}

// Sorts each run of marks by class. Marks of one class keep their order, which has a meaning.
fn Tables.order_marks(self, edit chars: [Char]) {
  var run_start = 0
  for at in 0..=chars.size {
    if at < chars.size and @class_of(chars[at]) != 0 { continue }
    if at - run_start > 1 { chars[run_start..at].sort_by(mark => @class_of(mark)) }
    run_start = at + 1
  }
}

// A character, as a reader sees one, is a code point with the marks that follow it.
fn Tables.starts_character(self, c: Char) -> Bool {
  @class_of(if @expansions.get(c) is some([first, ..]) { first } else { c }) == 0
}

// Returns the start of the text, up to `count` characters long.
pub fn Tables.first_characters(self, text: Str, count: Size) -> Str {
  from text
  claim text.starts_with(result)

  var size = 0, seen = 0
  for c in text.chars {
    if size == 0 or @starts_character(c) { seen += 1 }
    if seen > count { break }
    size += c.utf8_size()
  }

  text[..size]
}

// Returns the end of the text, up to `count` characters long.
pub fn Tables.last_characters(self, text: Str, count: Size) -> Str {
  from text
  claim text.ends_with(result)

  var rest = text, seen = 0
  while seen < count and rest.next_back() is some(c) {
    if @starts_character(c) { seen += 1 }
  }

  text[rest.size..]
}

// Whether the text is a single code point that normalization leaves alone.
pub fn Tables.is_simple(self, text: Str) -> Bool {
  var rest = text
  rest.next_char() is some(c) and rest.is_empty() and not @expansions.has(c)
}
