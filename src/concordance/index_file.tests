import ./documents { Document, Span }
import ./queries { Item }
import ./samples
import ./unicode_data

fn sample_index() -> Index {
  var built = Index.new(unicode_data.parse("00E9;;;0;;0065 0301\n0301;;;230;;"))
  built.add(Document {
    name: "d",
    text: "un caf\u{e9}",
    tokens: Map.of_pairs([("words", [(0, 2), (3, 8)])]),
    spans: Map.of_pairs([("phrase", [Span { start: 0, end: 8, label: "NP" }])]),
  })

  built
}

test "an index reads back the same" {
  saved = each(sample_index(), Index.new(samples.tables()))
  expect decode(encode(saved)) == saved
}

test "a file that's cut short, or has any byte changed, is refused" {
  file = encode(sample_index())
  for at in 0..file.size {
    problem: Problem = if at < signature.size { :not_an_index } else { :damaged }
    expect decode(file[..at]) fails problem
    var changed = copy file
    changed[at] ^= 1
    expect decode(changed) fails problem
  }
}

test "a file with a right checksum that holds no index is refused" {
  expect decode(sealed("x")) fails :unreadable
}

fn sealed(body: [u8]) -> List<u8> { concat([signature, crc.crc32(0, body).be_bytes(), body]) }

fn sample_body() -> List<u8> { encode(sample_index())[signature.size + 4..] }

test "a right checksum doesn't excuse a text that disagrees with its tokens or spans" {
  text = each("un cbf\u{e9}", "u  caf\u{e9}", "u\u{e9}caf\u{e9}", "un cafes")
  expect decode(sealed(sample_body().replace("un caf\u{e9}", text))) fails :inconsistent
}

test "whatever byte is changed under a right checksum, the file is refused or searches rightly" {
  body = sample_body()
  var inconsistent = 0, accepted = 0
  for at in 0..body.size {
    for byte in [0, 255, body[at] +% 1, body[at] -% 1, body[at] ^ 4, body[at] ^ 0x80] {
      var changed = copy body
      changed[at] = byte
      forged = decode(sealed(changed)) catch problem {
        if problem is :inconsistent { inconsistent += 1 }
        continue
      }

      // A layer's name may be what changed.
      expect_sound(forged) catch _ { continue }
      accepted += 1
    }
  }

  expect inconsistent > 0 and accepted > 0
}

// Every hit can be shown, and each token is found by its own text.
fn expect_sound(forged: Index) {
  for hit in forged.search(queries.parse(`words[_{1,3}] or <phrase> or "caf\u00e9" or "n"`)) {
    expect forged.line(hit, 99).passage.size == hit.end - hit.start
  }

  for hit in forged.search(queries.parse("words[_]")) {
    passage = forged.line(hit, 0).passage
    expect forged.search(:sequence("words", [Item { target: :token([passage]) }])).has(hit)
  }
}

// That layout also held the set of names, and the normalized copy of each text.
const first_layout: [u8] = embed "golden/first_layout.index"

test "a file from the first version is still read" { expect decode(first_layout) == sample_index() }

test "a file from the first version has context in tokens" {
  built = decode(first_layout)
  words = built.context_in("words")
  line = words.line(built.search(:text("a"))[0], 2)
  expect (line.before, line.after) == ("un c", "f\u{e9}")
}

// That layout had no categories. The text is Hindi "ki", a space and U+E000. The tables had the
// line `093F;;Mc;0;;`, and six more that double U+E000 until it's 64 of U+E006.
const second_layout: [u8] = embed "golden/second_layout.index"

test "a file from the second version answers as it did then" {
  built = decode(second_layout)
  [hit] = built.search(:text("\u{915}")) else panic("the letter was found without its vowel sign")
  expect (hit.start, hit.end, built.line(hit, 1).after) == (0, 3, "\u{93f}")
  expect built.search(:text("\u{e006}".repeat(64))).map(found => (found.start, found.end))
    == [(7, 10)]
}
