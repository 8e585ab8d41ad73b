// Cuts text into characters, as the tables define them.
part of tables

// A character, as a reader sees one, is a code point with the marks and signs that follow it.
pub spec fn Tables.character_count(self, text: [u8]) -> Int {
  chars = code_points(text)
  chars.count(c => @is_starter(c)) + Int(chars.first() is some(c) and not @is_starter(c))
}

// Whether the text can be cut there without parting a mark or a sign from what it follows.
pub spec fn Tables.is_cut(self, text: [u8], at: Int) -> Bool {
  text.is_boundary(at)
    and (at == 0
      or at == text.size
      or (code_points(text[at..]).first() is some(c) and @is_starter(c)))
}

spec fn Tables.is_starter(self, c: Char) -> Bool {
  @parts_of(c).first() is some(first) and @class_of(first) == 0 and not @attached.has(first)
}

fn Tables.starts_character(self, c: Char) -> Bool {
  claim result == @is_starter(c)

  if not @is_listed(c) { return not @is_attached(c) }
  first = if @expansions.get(c) is some([part, ..]) { part } else { c }
  @class_of(first) == 0 and not @is_attached(first)
}

// Returns the start of the text, up to `count` characters long.
pub fn Tables.first_characters(self, text: Str, count: Size) -> Str {
  from text
  claim text.starts_with(result) and @is_cut(text, result.size)
  claim @character_count(result) == min(count, @character_count(text))

  var size = 0, seen = 0
  for c in text.chars {
    invariant text.is_boundary(size) and _rest == text.bytes[size..]
    invariant seen == @character_count(text.bytes[..size]) and seen <= count

    proof next_code_point(text, size)
    prove c == code_points(text.bytes[size..])[0]
    proof code_points_cut(text, size)
    proof code_points_cut(text.bytes[..size + c.utf8_size()], size)
    if size == 0 or @starts_character(c) { seen += 1 }
    if seen > count { break }
    size += c.utf8_size()
  }

  text[..size]
}

// Returns the end of the text, up to `count` characters long.
pub fn Tables.last_characters(self, text: Str, count: Size) -> Str {
  from text
  claim text.ends_with(result) and @is_cut(text, text.size - result.size)
  claim @character_count(result) == min(count, @character_count(text))

  var rest = text, seen = 0
  while seen < count and rest.next_back() is some(c) {
    invariant text.is_boundary(rest.size) and rest == text.bytes[..rest.size]
    invariant seen == code_points(text.bytes[rest.size..]).count(later => @is_starter(later))
      and seen <= count
    invariant seen < count
      or rest.size == text.size
      or (code_points(text.bytes[rest.size..]).first() is some(first) and @is_starter(first))

    if @starts_character(c) { seen += 1 }
  }

  proof code_points_cut(text, rest.size)
  text[rest.size..]
}

// Moves an offset that's inside a character back to that character's start.
pub fn Tables.cut_at_or_before(self, text: Str, at: Size) -> Size {
  claim result <= at and @is_cut(text, result)
  claim every other in result + 1..=at { not @is_cut(text, other) }

  if @can_cut(text, at) { at } else { at - @last_characters(text[..at], 1).size }
}

// Moves an offset that's inside a character on to that character's end.
pub fn Tables.cut_at_or_after(self, text: Str, at: Size) -> Size {
  claim result >= at and @is_cut(text, result)
  claim every other in at..result { not @is_cut(text, other) }

  if @can_cut(text, at) { at } else { at + @first_characters(text[at..], 1).size }
}

fn Tables.can_cut(self, text: Str, at: Size) -> Bool {
  claim result == @is_cut(text, at)

  next = text[at..].chars.first() else return true
  at == 0 or @starts_character(next)
}

// From `start` to `end`, each code point is a whole character that normalization leaves alone.
pub spec fn Tables.is_simple(self, text: [u8], start: Int, end: Int) -> Bool {
  0 <= start <= end and text.is_boundary(end) and every at in start..=end {
    if text.is_boundary(at) {
      @is_cut(text, at) and @normal_form(text[start..at]) == text[start..at]
    }
  }
}

// Moves on from `start`, and stops before the first character that has a code point in the tables.
pub fn Tables.skip_simple(self, text: Str, start: Size) -> Size {
  proved require @is_cut(text, start)
  claim @is_simple(text, start, result)

  var previous = start, at = start
  for c in text[start..].chars {
    invariant text.is_boundary(at) and _rest == text.bytes[at..]
    invariant @is_simple(text, start, previous)
    invariant if @is_cut(text, at) { @is_simple(text, start, at) }

    if @is_listed(c) or @is_attached(c) {
      return if @starts_character(c) { at } else { previous }
    }

    proof one_more_simple(self, text, start, at, c)
    (previous, at) = (at, at + c.utf8_size())
  }

  at
}
