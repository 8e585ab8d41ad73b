// Tables, letters and helpers that the tests share.
import random { Rng }
import unicode
import ./documents { Document }
import ./index { Index }
import ./tables { Tables }
import ./unicode_data

// People copy this folder alone, so its tests have their own tables.
const table_source: Str = embed "golden/latin.txt"

pub fn tables() -> Tables {
  unicode_data.parse(table_source) catch e { panic("{e}") }
}

// An index of these documents, with those tables.
pub fn index_of(documents: [Document]) -> Index {
  var built = Index.new(tables())
  for document in documents { built.add(document) }
  built
}

pub fn pick<T: Copy>(edit rng: Rng, items: [T]) -> T { items[rng.below(items.size)] }

// A small alphabet in which the same word can be spelled in many ways. Normalization makes some
// letters longer, and leaves others the same size.
pub table Letter | spelling: Str {
  e              | "e"
  t              | "t"
  space          | " "
  e_acute        | "\u{e9}"
  e_dot          | "\u{1eb9}"
  e_dot_hat      | "\u{1ec7}"
  acute          | "\u{301}"
  hat            | "\u{302}"
  dot            | "\u{323}"
  a_ring         | "\u{c5}"
  angstrom       | "\u{212b}"
  gothic         | "\u{10348}"
}

pub fn spell(letters: [Letter]) -> Text { letters.map(letter => letter.spelling).join("") }

// The offsets at which a text of these letters can be cut without parting a mark from its letter.
pub fn character_cuts(text: Str) -> List<Size> {
  var cuts = List<Size>()
  for (at, c) in unicode.char_indices(text) {
    if at == 0 or c is not '\u{300}'..='\u{36f}' { cuts.push(at) }
  }

  cuts + [text.size]
}

// Each line decomposes a code point to the next one twice, from U+E000 on.
pub fn doubling_tables(line_count: Size) -> Text {
  List
    .filled_by(line_count, at => {
      next = (0xe001 + at).hex(4)
      "{(0xe000 + at).hex(4)};;;0;;{next} {next}\n"
    })
    .join("")
}
