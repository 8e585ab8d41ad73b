import random
import tasks
import unicode
import ./reference
import ./samples { pick }

test "lines from UnicodeData.txt are read as they are" {
  tables = parse("""
    0037;DIGIT SEVEN;Nd;0;EN;;7;7;7;N;;;;;
    0065;LATIN SMALL LETTER E;Ll;0;L;;;;;N;;;0045;;0045
    00E9;LATIN SMALL LETTER E WITH ACUTE;Ll;0;L;0065 0301;;;;N;LATIN SMALL LETTER E ACUTE;;00C9;;00C9
    0301;COMBINING ACUTE ACCENT;Mn;230;NSM;;;;;N;NON-SPACING ACUTE;;;;
    0323;COMBINING DOT BELOW;Mn;220;NSM;;;;;N;NON-SPACING DOT BELOW;;;;
    3400;<CJK Ideograph Extension A, First>;Lo;0;L;;;;;N;;;;;
    4DBF;<CJK Ideograph Extension A, Last>;Lo;0;L;;;;;N;;;;;
    D800;<Non Private Use High Surrogate, First>;Cs;0;L;;;;;N;;;;;
    FB01;LATIN SMALL LIGATURE FI;Ll;0;L;<compat> 0066 0069;;;;N;;;;;
    """)

  expect tables.normalize("\u{fb01}\u{e9}\u{323}") == "\u{fb01}e\u{323}\u{301}"
}

test "a table written by hand may have comments, spaces and empty fields" {
  tables = parse("\u{feff}# Ligatures\r\n\r\nfb01 ;;; 0 ;; 66 69 # fi\r\n")
  expect tables.normalize("\u{fb01}n") == "fin"
}

test "lines that end with a carriage return alone are all read" {
  tables = parse("# Accents\r0301;;;230;;\r00E9;;;0;;0065 0301\r")
  expect tables.normalize("\u{e9}") == "e\u{301}"
}

test "two entries on one line are refused, but a note or empty fields aren't" {
  expect parse("0301;;;230;;00E9;;;0;;0065 0301") fails BadLine {
    line_number: 1,
    problem: :run_together,
  }

  expect parse("00E9;;;0;;0065 0301;;a note\n0301;;;230;;;;;;;;;").normalize("\u{e9}") == "e\u{301}"
}

test "code points in angle brackets aren't taken for a tag" {
  expect parse("00E9;;;0;;<0065, 0301>") fails BadLine { line_number: 1, problem: :bad_code_point }
}

test "Korean syllables are decomposed if the table has their range" {
  tables = parse("AC00;<Hangul Syllable, First>;Lo;0;L;\nD7A3;<Hangul Syllable, Last>;Lo;0;L;")
  var syllables = ""
  for code in 0xabff..=0xd7a4 { syllables.push_char(hangul(code)) }
  expect tables.normalize(syllables) == unicode.nfd(syllables)
  expect parse("").normalize("\u{d55c}") == "\u{d55c}"
}

test "just the modern Korean vowels and last consonants continue a character, given Hangul's range" {
  has_range = each(true, false)
  tables = parse(if has_range { "AC00;<Hangul Syllable, First>;Lo;0;L;" } else { "" })
  for code in 0x1100..0x1200 {
    continues = tables.first_characters("x{hangul(code)}", 1) != "x"
    expect continues == (has_range and code is 0x1161..=0x1175 | 0x11a8..=0x11c2)
  }
}

test "a code point goes by the category of its first part, and a sign is never reordered" {
  tables = parse("61;;Mc;0;;\n62;;Lo;0;;61 78\n63;;Mc;0;;78 61\n301;;Mn;230;;\n323;;Mn;220;;")
  expect tables.first_characters("xabc", 1) == "xab"
  expect tables.normalize("x\u{301}a\u{323}") == "x\u{301}a\u{323}"
}

test "a wrong line is refused, with its number" {
  (line, problem) = each(
    ("00E9;;;0", Problem.too_few_fields),
    ("U+00E9;;;0;;", Problem.bad_code_point),
    ("110000;;;0;;", Problem.bad_code_point),
    ("00E9;;;0;;0065 D800", Problem.bad_code_point),
    ("00E9;;;256;;", Problem.bad_class),
    ("00E9;;;;;", Problem.bad_class),
    ("0041;;;0;;0061", Problem.repeated),
    ("0301;;M;0;;", Problem.bad_category),
    ("0301;;MN;0;;", Problem.bad_category),
    ("0301;;mn;0;;", Problem.bad_category),
    ("0301;;Mnn;0;;", Problem.bad_category),
    ("0301;;\u{c9};0;;", Problem.bad_category),
    ("00E9;;;0;FACE;", Problem.bad_direction),
    ("00E9;;;0;65;", Problem.bad_direction),
    ("00E9;;;0;\u{e9};", Problem.bad_direction),
    ("00E9;;;0;;;65", Problem.bad_digit),
    ("00E9;;;0;;;A", Problem.bad_digit),
    ("00E9;;;0;;;\u{667}", Problem.bad_digit),
    ("00E9;;;0;;0065 0301;a note", Problem.bad_digit),
    ("D800;;;0;0065;", Problem.bad_direction),
    ("AC00;<Hangul Syllable, First>;LO;0;L;", Problem.bad_category),
    ("0305;<Marks, Last>;;230;;", Problem.bad_range),
    ("0300;<Marks, First>;;0;;<compat> 0020", Problem.bad_range),
    ("D800;<Surrogates, First>;Me;0;;", Problem.bad_range),
    ("AC01;<Hangul Syllable, First>;Lo;0;L;", Problem.bad_hangul),
    ("D7A3;<Hangul Syllable, First>;Lo;0;L;", Problem.bad_hangul),
    ("AC00;<Hangul Syllable, Last>;Lo;0;L;", Problem.bad_hangul),
    ("D800;<Hangul Syllable, Last>;Lo;0;L;", Problem.bad_hangul),
    (";<Hangul Syllable, First>;Lo;0;L;", Problem.bad_hangul),
  )

  expect parse("0041;;;0;;\n\n{line}") fails BadLine { line_number: 3, problem }
}

test "the sample tables agree with the standard library's NFD" (letters: List<samples.Letter>) {
  text = samples.spell(letters)
  expect samples.tables().normalize(text) == unicode.nfd(text)
}

test "any tables normalize as the definition says" (seed: u64, letters: List<samples.Letter>) {
  var rng = random.new(seed)
  made_up = reference.made_up(edit rng)
  text = samples.spell(letters)
  expect made_up.tables().normalize(text) == made_up.normalize(text)
}

type Slip = lost_line_ending | bracketed_parts | misplaced_value

// Each line has six fields or all fifteen, and any of the three line endings.
fn write_table(edit rng: random.Rng, rows: [reference.Row], slip: Slip?) -> Text {
  var source = ""

  // With more than one misplaced value, a refusal of one would hide that another was ignored.
  misplaced = if slip == :misplaced_value {
    rng.choice(rows.filter(row => row.parts.size > 0))
  } else {
    none
  }

  for row in rows {
    parts = row.parts.map(part => Int(part).hex(4)).join(" ")
    is_bracketed = slip == :bracketed_parts and not parts.is_empty() and rng.chance(0.5)
    var fields: List<Text> = [
      Int(row.code_point).hex(4),
      "NAME",
      row.category,
      "{row.class}",
      pick(edit rng, ["", "L", "NSM"]),
      if is_bracketed { "<{parts}>" } else { parts },
    ]

    // The class or the decomposition trades places with a field beside it.
    if misplaced == row {
      at = pick(edit rng, [2, 3, 4, 5])
      if at == 5 { fields.push("") }
      fields.swap(at, at + 1)
    }

    source.add(fields.join(";"))
    if rng.chance(0.5) { source.add(";;;;N;;;;;") }
    if slip == :lost_line_ending and rng.chance(0.2) { continue }
    source.add(pick(edit rng, ["\n", "\r\n", "\r", " # a comment\r", "\n\n"]))
  }

  source
}

test "every entry counts however a table is laid out, or else a slip is refused" (
  seed: u64,
  slip: Slip?,
) {
  var rng = random.new(seed)
  made_up = reference.made_up(edit rng)
  :made_up(rows) = made_up else panic("it's made up")
  tables = parse(write_table(edit rng, rows, slip)) catch _ {
    expect slip is not none
    return
  }

  expect tables == made_up.tables()
}

test "a range is refused, or else its middle is read as if it had a line of its own" {
  category = each("", "Lo", "Mn", "Mc", "Me")
  class = each(0, 230)
  mapping = each("", "0065")
  values = "{category};{class};;{mapping}"
  listed = parse("0300;;{values}\n0301;;{values}\n0302;;{values}")
  tables = parse("0300;<Some, First>;{values}\n0302;<Some, Last>;{values}") catch _ {
    expect listed != parse("")
    return
  }

  expect tables == listed
}

test "Hangul's lines are refused for the same values as another range's" {
  line = each("AC00;<Hangul Syllable, First>", "d7a3;<Hangul Syllable, Last>")
  values = [
    each("", "Lo", "Mn", "Mc", "Me"),
    each("0", "230", "x"),
    "L",
    each("", "0065", "<compat> 0020"),
  ].join(";")

  expect check_line("{line};{values}") == check_line("3400;<Some, First>;{values}")
}

test "Hangul's lines needn't give any values" {
  expect check_line(each("AC00;<Hangul Syllable, First>;;;;", "D7A3;<Hangul Syllable, Last>;;;;"))
    is none
}

fn check_line(line: Str) -> Text? {
  _ = parse(line) catch e { return "{e}" }
  none
}

// Returns the reason if the tables are refused.
fn check_in_little_memory(source: Str) -> Text? {
  tasks.isolated(limits: tasks.Limits { memory: 1 << 20 }, () => {
    _ = parse(source) catch e { return some("{e}") }
    none
  }) catch e {
    panic("checking the tables was stopped: {e}")
  }
}

test "forty lines that each double the last are refused at once" {
  expect check_in_little_memory(samples.doubling_tables(40))
    == "the full decomposition of U+E022 is over the limit of 32 code points"
}

test "tables are refused just when a full decomposition is over 32, in little memory" (seed: u64) {
  var rng = random.new(seed), lines = List<Text>(), reasons = List<Text>()

  // The last line is drawn first, so the size of each part is known before it's used.
  var sizes = Map<Int, F64>.of_pairs([(0x61, 1.0)])
  for code in reverse 0xe000..0xe000 + rng.between(1, pick(edit rng, [4, 12, 60])) {
    known = sizes.keys()
    count = if rng.chance(0.1) { rng.between(30, 34) } else { rng.between(1, 3) }
    parts = List.filled_by(count, _ => pick(edit rng, known))
    size = parts.sum(part => sizes.get(part) else panic("it's known"))
    sizes[code] = size
    lines.push("{code.hex(4)};;;0;;{parts.map(part => part.hex(4)).join(" ")}")
    if size > 32.0 {
      name = "U+{code.hex(4).upper_ascii()}"
      reasons.push("the full decomposition of {name} is over the limit of 32 code points")
    }
  }

  rng.shuffle(edit lines)
  match check_in_little_memory(lines.join("\n")) {
    some(reason) => expect reasons.has(reason)
    none => expect reasons == []
  }
}
