import ./documents { Document, Span }
import ./samples
import ./unicode_data

fn sample_index() -> Index {
  var built = Index.new(unicode_data.parse("00E9;;;0;;0065 0301\n0301;;;230;;"))
  built.add(Document {
    name: "d",
    text: "un caf\u{e9}",
    tokens: Map.of_pairs([("words", [(0, 2), (3, 8)])]),
    spans: Map.of_pairs([("phrase", [Span { start: 0, end: 8, label: "NP" }])]),
  })

  built
}

test "an index reads back the same" {
  saved = each(sample_index(), Index.new(samples.tables()))
  expect decode(encode(saved)) == saved
}

test "a file that's cut short, or has any byte changed, is refused" {
  file = encode(sample_index())
  for at in 0..file.size {
    problem: Problem = if at < signature.size { :not_an_index } else { :damaged }
    expect decode(file[..at]) fails problem
    var changed = copy file
    changed[at] ^= 1
    expect decode(changed) fails problem
  }
}

test "a whole file that holds something else is refused" {
  expect decode(concat([signature, crc.crc32(0, "x").be_bytes(), "x"])) fails :unreadable
}

// That layout also held the set of names, and the normalized copy of each text.
const first_layout: [u8] = embed "golden/first_layout.index"

test "a file from the first version is still read" { expect decode(first_layout) == sample_index() }
