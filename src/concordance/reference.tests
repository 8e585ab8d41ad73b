// What the tests compare normalization with. For the sample tables that's the standard library's
// NFD, and for made-up ones it's the definition, followed a step at a time.
import random { Rng }
import unicode
import ./samples { Letter, pick }
import ./tables { Tables }
import ./unicode_data

pub data Row { code_point: Char, category: Text, class: u8, parts: List<Char> }

pub type Reference = standard | made_up(List<Row>)

// Tables for the sample letters that are nothing like Unicode's. Any letter may be a mark or a
// vowel sign, ASCII may decompose, and a decomposition may have marks and letters in any order. A
// letter's parts come later in a shuffled alphabet, so that none leads back to itself.
pub fn made_up(edit rng: Rng) -> Reference {
  var alphabet = samples.spell(Letter.all).char_list(), rows = List<Row>()
  rng.shuffle(edit alphabet)
  for at, code_point in alphabet {
    if rng.chance(0.2) { continue }
    later = alphabet[at + 1..]
    count = if later.is_empty() or rng.chance(0.6) { 0 } else { rng.between(1, 3) }
    class: u8 = if rng.chance(0.55) { 0 } else { u8(pick(edit rng, [1, 7, 255])) }
    parts = List.filled_by(count, _ => pick(edit rng, later))
    categories = if rng.chance(0.3) { ["Mn", "Mc", "Me"] } else { ["", "Lm", "Sm"] }
    rows.push(Row { code_point, category: pick(edit rng, categories), class, parts })
  }

  rng.shuffle(edit rows)
  :made_up(rows)
}

// The real tables, read from text as a user's would be.
pub fn Reference.tables(self) -> Tables {
  :made_up(rows) = self else return samples.tables()
  lines = rows.map(row => {
    parts = row.parts.map(part => Int(part).hex(4)).join(" ")
    "{Int(row.code_point).hex(4)};;{row.category};{row.class};;{parts}"
  })

  unicode_data.parse(lines.join("\n")) catch e { panic("{e}") }
}

pub fn Reference.normalize(self, text: Str) -> Text {
  :made_up(rows) = self else return unicode.nfd(text)
  var chars = text.char_list().flat_map(c => decompose(rows, c)), at = 1
  while at < chars.size {
    if class_of(rows, chars[at - 1]) > class_of(rows, chars[at]) > 0 {
      chars.swap(at - 1, at)
      at = max(at - 1, 1)
    } else {
      at += 1
    }
  }

  chars.map(c => "{c}").join("")
}

// The offsets at which a text can be cut without parting a mark or a sign from its letter.
pub fn Reference.cuts(self, text: Str) -> List<Size> {
  :made_up(rows) = self else return samples.character_cuts(text)
  var cuts = List<Size>()
  for (at, c) in unicode.char_indices(text) {
    first = decompose(rows, c)[0]
    is_sign = rows.any(row => row.code_point == first and row.category is "Mn" | "Mc" | "Me")
    if at == 0 or (class_of(rows, first) == 0 and not is_sign) { cuts.push(at) }
  }

  cuts + [text.size]
}

fn class_of(rows: [Row], c: Char) -> u8 {
  rows.first_where(row => row.code_point == c)?.class else 0
}

fn decompose(rows: [Row], c: Char) -> List<Char> {
  row = rows.first_where(row => row.code_point == c and not row.parts.is_empty()) else return [c]
  row.parts.flat_map(part => decompose(rows, part))
}
