// Hindi, Tamil and Korean are cut into the characters that a reader sees, however they're spelled.
// The standard library's graphemes say what those are, and owe nothing to the tables.
import unicode
import ./documents { Document }
import ./index { Index }
import ./unicode_data

const table_source = """
  093C;DEVANAGARI SIGN NUKTA;Mn;7;NSM;
  093F;DEVANAGARI VOWEL SIGN I;Mc;0;L;
  0941;DEVANAGARI VOWEL SIGN U;Mn;0;NSM;
  0958;DEVANAGARI LETTER QA;Lo;0;L;0915 093C
  0B94;TAMIL LETTER AU;Lo;0;L;0B92 0BD7
  0BBE;TAMIL VOWEL SIGN AA;Mc;0;L;
  0BC6;TAMIL VOWEL SIGN E;Mc;0;L;
  0BCA;TAMIL VOWEL SIGN O;Mc;0;L;0BC6 0BBE
  0BD7;TAMIL AU LENGTH MARK;Mc;0;L;
  1161;HANGUL JUNGSEONG A;Lo;0;L;
  20DD;COMBINING ENCLOSING CIRCLE;Me;0;NSM;
  AC00;<Hangul Syllable, First>;Lo;0;L;
  D7A3;<Hangul Syllable, Last>;Lo;0;L;
  """

// Many of these begin as another does, and the signs join whatever comes before them.
table Piece    | spelling: Str {
  hindi_ka     | "\u{915}"
  hindi_qa     | "\u{958}"
  sign_i       | "\u{93f}"
  sign_u       | "\u{941}"
  tamil_o      | "\u{b92}"
  tamil_au     | "\u{b94}"
  tamil_ke     | "\u{b95}\u{bc6}"
  tamil_ko     | "\u{b95}\u{bca}"
  sign_aa      | "\u{bbe}"
  korean_ha    | "\u{d558}"
  korean_han   | "\u{d55c}"
  half_spelled | "\u{d558}\u{11ab}"
  korean_hih   | "\u{d7a3}"
  circle       | "\u{20dd}"
}

type Pieces = List<Piece> where it.size <= 8

// The passage and its context at each place where the needle is some whole graphemes, all in NFD.
fn scan(text: Str, needle: Str) -> List<(Text, Text, Text)> {
  graphemes = unicode.graphemes(text).map(grapheme => unicode.nfd(grapheme))
  var found = List<(Text, Text, Text)>()
  for start in 0..graphemes.size {
    for end in start + 1..=graphemes.size {
      if graphemes[start..end].join("") == needle {
        found.push((graphemes.get(start - 1) else "", needle, graphemes.get(end) else ""))
      }
    }
  }

  found
}

test "every spelling has the same hits and context, in whole characters" (pieces: Pieces) {
  text = pieces.map(piece => piece.spelling).join("")
  decomposed = unicode.nfd(text)
  var built = Index.new(unicode_data.parse(table_source))
  spellings: List<Text> = [text, unicode.nfc(text), decomposed]
  for at, spelling in spellings { built.add(Document { name: "{at}", text: spelling }) }

  // The needles are cut from the decomposed text anywhere, so that many split a syllable.
  for start in 0..decomposed.size {
    for end in start + 1..=decomposed.size {
      needle = decomposed.slice(start, end) else continue
      hits = built.search(:text(needle))
      expected = scan(decomposed, needle)
      for document in 0..spellings.size {
        lines = hits.filter(hit => hit.document == document).map(hit => built.line(hit, 1))
        expect lines.map(line => {
          (unicode.nfd(line.before), unicode.nfd(line.passage), unicode.nfd(line.after))
        }) == expected
      }
    }
  }
}
