// Reads normalization tables that are laid out as Unicode's UnicodeData.txt is. Of the fields on a
// line, the first is the code point, the third its category, the fourth its combining class, and
// the sixth its decomposition.
import ./tables { Decomposition, Tables }

pub table Problem | message: Str {
  too_few_fields  | "expected at least six fields, separated by semicolons"
  run_together    | "expected six fields or fifteen (have two lines run together?)"
  bad_code_point  | "expected a code point, in hexadecimal"
  bad_category    | "expected the third field to be empty, or a category such as Mn"
  bad_class       | "expected a combining class from 0 to 255"
  bad_direction   | "expected the fifth field to be empty, or one to three letters"
  bad_digit       | "expected the seventh field to be empty, or one digit"
  bad_range       | "a range can't give a class other than 0, a decomposition, or the category Mn, Mc or Me"
  bad_hangul      | "the Hangul syllables have to start at AC00 and end at D7A3"
  repeated        | "this code point is already in the table"
}

pub data BadLine { line_number: Int, problem: Problem }

BadLine is Shown {
  fn text(self) -> Text { "line {@line_number}: {@problem.message}" }
}

const hangul_first = "<Hangul Syllable, First>"
const hangul_last = "<Hangul Syllable, Last>"

// What the lines so far have said.
type Draft {
  classes: Map<Char, u8> = Map(),
  decompositions: Map<Char, Decomposition> = Map(),
  attached: Set<Char> = Set(),
}

pub fn parse(source: Str) -> Tables {
  var draft = Draft {}
  for at, line in source.trim_prefix("\u{feff}").replace("\r\n", "\n").replace("\r", "\n").lines() {
    content = line.cut('#').0
    if content.is_blank() { continue }
    draft.add_line(content) catch problem { fail BadLine { line_number: at + 1, problem } }
  }

  draft.classes.retain((_, class) => class != 0)
  Tables.new(draft.classes, draft.decompositions, draft.attached)
}

fn Draft.add_line(edit self, line: Str) fails Problem {
  row = split_line(line)
  if is_range_end(row.name) { check_range_end(row) }
  if row.name == hangul_first {
    check_hangul_end(row, 0xac00)
    @add_hangul()
  } else if row.name == hangul_last {
    check_hangul_end(row, 0xd7a3)
  } else if not is_surrogate(row.code) {
    @add_row(row)
  }
}

// The fields of a line that are read, as they were written.
type Row { code: Str, name: Str, category: Str, class: Str, mapping: Str }

// Refuses the slips that would otherwise lose a value without a word.
fn split_line(line: Str) -> Row fails Problem {
  fields = line.split(';').map(field => field.trim())
  [code, name, category, class, direction, mapping, ..] = fields else fail :too_few_fields

  // Two entries on one line make eleven fields or more, and the second entry would be lost.
  if fields.size >= 11 and fields.size != 15 and fields[6..].any(field => not field.is_empty()) {
    fail :run_together
  }

  // A value that's one field early or late lands in one of these, where it would be lost.
  if category.bytes is not [] | ['A'..='Z', 'a'..='z'] { fail :bad_category }
  if direction.size > 3 or not direction.bytes.all(byte => byte.is_letter()) { fail :bad_direction }
  if fields.get(6) is some(digit) and digit.bytes is not [] | ['0'..='9'] { fail :bad_digit }
  Row { code, name, category, class, mapping }
}

fn is_range_end(name: Str) -> Bool { name.ends_with(", First>") or name.ends_with(", Last>") }

// Only the two ends of a range are read, so it mustn't say anything of what lies between them.
fn check_range_end(row: Row) fails Problem {
  has_class = row.class.parse_digits(10) is some(given) and given != 0
  if has_class or not row.mapping.is_empty() or is_attached(row.category) { fail :bad_range }
}

fn check_hangul_end(row: Row, code: Int) fails Problem {
  if row.code.parse_digits(16) != code { fail :bad_hangul }
  if not row.class.is_empty() and row.class.parse_digits(10) is none { fail :bad_class }
}

// Unicode lists the surrogates, which no UTF-8 text can hold.
fn is_surrogate(code: Str) -> Bool { code.parse_digits(16) is some(0xd800..=0xdfff) }

fn Draft.add_row(edit self, row: Row) fails Problem {
  parts = parse_decomposition(row.mapping)
  class = row.class.parse_digits(10) else fail :bad_class
  c = parse_code_point(row.code)
  @add(c, u8.of(class) else fail :bad_class, parts)
  if is_attached(row.category) { @attached.add(c) }
}

// A tag such as <compat> is for a character that only resembles its parts, so it has none here.
fn parse_decomposition(mapping: Str) -> List<Char> fails Problem {
  has_tag = mapping.starts_with("<") and not mapping.cut('>').0.bytes.any(byte => byte.is_digit())
  if has_tag { [] } else { mapping.words().map(word => parse_code_point(word)) }
}

// Unicode's categories for marks, which include the vowel signs of class 0.
fn is_attached(category: Str) -> Bool { category is "Mn" | "Mc" | "Me" }

fn Draft.add(edit self, c: Char, class: u8, take parts: List<Char>) fails Problem {
  if @classes.has(c) { fail :repeated }
  @classes[c] = class
  if not parts.is_empty() { @decompositions[c] = parts }
}

fn parse_code_point(digits: Str) -> Char fails Problem {
  number = digits.parse_digits(16) else fail :bad_code_point
  Char.of(u32.of(number) else fail :bad_code_point) else fail :bad_code_point
}

// UnicodeData.txt gives the Korean syllables as one range, and section 3.12 of the standard says
// how each splits into a first consonant, a vowel and perhaps a last consonant.
fn Draft.add_hangul(edit self) fails Problem {
  for syllable in 0..19 * 21 * 28 {
    var codes: List<Int> = [0x1100 + syllable / (21 * 28), 0x1161 + syllable / 28 % 21]
    if syllable % 28 > 0 { codes.push(0x11a7 + syllable % 28) }
    @add(hangul(0xac00 + syllable), 0, codes.map(hangul))
  }

  // The vowels and last consonants belong to the syllable when it's spelled out too.
  for code in 0x1161..=0x1175 { @attached.add(hangul(code)) }
  for code in 0x11a8..=0x11c2 { @attached.add(hangul(code)) }
}

fn hangul(code: Int) -> Char { Char.of(u32(code)) else panic("Hangul has no surrogates") }
