// These tests run the real main on a simulated machine. After the shared helpers, they go by
// subject: what `index` refuses and saves, and then what `search` refuses, finds and shows.
import crc
import random { Rng }
import server/scenarios {
  CommandResult, check_all_or_nothing, check_concurrent, read_file, read_file_bytes, run_command,
  write_file,
}
import ./concordance/samples { pick }

const sample_corpus: Str = embed "../examples/corpus.jsonl"
const sample_tables: Str = embed "../examples/latin.txt"
const no_normalization = "# No normalization.\n"
const index_sample = "index corpus --tables tables --out saved"
const index_other = "index other --tables tables --out saved"

// Starts with the sample corpus already indexed in `saved`.
fn with_index(scene: fn()) {
  scenarios.run(main, autostart: false, () => {
    write_file("corpus", sample_corpus)
    write_file("other", `{"name":"other","text":"caf\u00e9\u001b"}`)
    write_file("tables", sample_tables)
    expect run_command(index_sample) == CommandResult {}
    scene()
  })
}

// Starts with these documents indexed in `saved` instead.
fn with_corpus(documents: [Text], tables: Str, scene: fn()) {
  with_index(() => {
    write_file("other", documents.join("\n"))
    write_file("tables", tables)
    expect run_command(index_other) == CommandResult {}
    scene()
  })
}

// The tokens and spans are out of order, and two spans coincide. The lines end with CR LF.
const trip_corpus = "\r\n"
  + `{"name":"trip","text":"Vi\u00ea\u0323t Nam's coast.\nVi\u1ec7t Nam",`
  + `"tokens":{"spaces":[[8,13],[0,7],[28,31],[14,20],[21,27]],`
  + `"fine":[[0,7],[8,11],[11,13],[14,19],[19,20],[21,27],[28,31]]},`
  + `"spans":{"name":[{"start":21,"end":31},{"start":0,"end":11,"label":"\u00e9tat"},`
  + `{"start":0,"end":11,"label":"PLACE"},{"start":8,"end":11,"label":"\u00e9tat"}]}}`
  + "\r\n"

const atlas_corpus = `{"name":"atlas","text":"Vi\u00eat Nam","tokens":{"fine":[[0,5],[6,9]]},`
  + `"spans":{"name":[{"start":1,"end":9,"label":"PLACE"}]}}`

const vietnamese_tables = "1EC7;;;0;;1EB9 0302\r1EB9;;;0;;0065 0323\r00EA;;;0;;0065 0302\r"
  + "00E9;;;0;;0065 0301\r0301;;;230;;\r0302;;;230;;\r0323;;;220;; # dot below\r"

// Starts with the files `trip` and `atlas` indexed in `saved`.
fn with_travel_index(scene: fn()) {
  with_index(() => {
    write_file("trip", trip_corpus)
    write_file("atlas", atlas_corpus)
    write_file("tables", vietnamese_tables)
    expect run_command("index trip atlas --tables tables --out saved") == CommandResult {}
    scene()
  })
}

// Tamil "kotu ketu", then "kotu" decomposed, Hindi "kitab kal", Korean "hanguk hana", and then
// "hanguk" decomposed.
const syllable_corpus: List<Text> = [
  `{"name":"ta1","text":"\u0b95\u0bca\u0b9f\u0bc1 \u0b95\u0bc6\u0b9f\u0bc1"}`,
  `{"name":"ta2","text":"\u0b95\u0bc6\u0bbe\u0b9f\u0bc1"}`,
  `{"name":"hi","text":"\u0915\u093f\u0924\u093e\u092c \u0915\u0932",`
    + `"tokens":{"signs":[[0,3],[3,6],[6,9],[9,12],[12,15]]}}`,
  `{"name":"ko1","text":"\ud55c\uad6d \ud558\ub098"}`,
  `{"name":"ko2","text":"\u1112\u1161\u11ab\u1100\u116e\u11a8"}`,
]

const syllable_tables = """
  093E;;Mc;0;;
  093F;;Mc;0;;
  0BBE;;Mc;0;;
  0BC1;;Mc;0;;
  0BC6;;Mc;0;;
  0BCA;;Mc;0;;0BC6 0BBE
  3400;<CJK Ideograph Extension A, First>;Lo;0;L;;;;;N;;;;;
  4DBF;<CJK Ideograph Extension A, Last>;Lo;0;L;;;;;N;;;;;
  AC00;<Hangul Syllable, First>;Lo;0;L;;;;;N;;;;;
  D7A3;<Hangul Syllable, Last>;Lo;0;L;;;;;N;;;;;
  0037;DIGIT SEVEN;Nd;0;EN;;7;7;7;N;;;;;
  """

fn refused(message: Str) -> CommandResult {
  CommandResult { exit_code: 1, stderr: "concord: {message}\n" }
}

// Each line has a document, a start and an end, and the text before, in and after the hit.
fn expect_lines(arguments: Str, lines: [(Str, Size, Size, Str, Str, Str)]) {
  stdout = lines
    .map(((document, start, end, before, passage, after)) => {
      "{json.encode(Line { document, start, end, before, passage, after })}\n"
    })
    .join("")
  expect run_command("search saved {arguments} --format json") == CommandResult { stdout }
}

fn expect_syllables(query: Str, context: Size, lines: [(Str, Size, Size, Str, Str, Str)]) {
  with_corpus(syllable_corpus, syllable_tables, () => {
    expect_lines("'{query}' --context {context}", lines)
  })
}

// Indexing: wrong or blank input.

test "wrong documents or tables are refused, and the saved index stays" with scenarios {
  (file, contents, message) = each(
    (
      "other",
      "\n{`{"name":"a","text":"ab","tokens":{"w":[[0,3]]}}`}",
      `other: line 2: in "w", 0..3 reaches outside the text`,
    ),
    (
      "other",
      `{"name":"a","text":"","span":{}}`,
      `other: line 1: "span": span isn't allowed here. Did you mean spans?`,
    ),
    ("tables", "0041;;;x;;", "tables: line 1: expected a combining class from 0 to 255"),
    ("tables", "0041;;;0;;0041", "tables: the decomposition of U+0041 leads back to itself"),
  )

  with_index(() => {
    write_file(file, contents)
    expect run_command(index_other) == refused(message)
    expect run_command("search saved '<name>' --format count").stdout == "3\n"
  })
}

test "a wrong document in a later file leaves the saved index as it was" with scenarios {
  with_travel_index(() => {
    before = read_file_bytes("saved")
    write_file(
      "bad",
      `{"name":"bad","text":"du pain","tokens":{"fine":[[0,2],[3,7],[1,2]]}}` + "\n",
    )
    expect run_command("index atlas bad --tables tables --out saved")
      == refused(`bad: line 1: in "fine", 1..2 overlaps another token`)
    expect read_file_bytes("saved") == before
  })
}

const no_documents = "this file has no documents"
const no_tables = "the tables are empty (for no normalization, give just a # comment)"

test "an empty corpus or empty tables don't replace a good index" with scenarios {
  (file, reason) = each(("corpus", no_documents), ("tables", no_tables))
  with_index(() => {
    write_file(file, "")
    expect run_command(index_sample) == refused("{file}: {reason}")
    expect run_command(`search saved '"caf\u00e9"' --format count`).stdout == "2\n"
  })
}

test "any input that's only blank is refused, and nothing is saved" (seed: u64) with scenarios {
  with_index(() => {
    var rng = random.new(seed), blank = if rng.chance(0.3) { "\u{feff}" } else { "" }
    for _ in 0..rng.below(5) { blank.add(pick(edit rng, ["\n", "\r\n", "\r", " ", "\t"])) }
    file = pick(edit rng, ["corpus", "other", "tables"])
    out = pick(edit rng, ["saved", "new"])
    before = read_file_bytes(out)
    write_file(file, blank)
    expect run_command("index corpus other --tables tables --out {out}")
      == refused("{file}: {if file == "tables" { no_tables } else { no_documents }}")
    expect read_file_bytes(out) == before
  })
}

test "a comment is enough for tables, and a document needs no text" with scenarios {
  with_corpus([sample_corpus], no_normalization, () => {
    expect run_command(`search saved '"caf\u00e9"' --format count`).stdout == "1\n"
    write_file("other", `{"name":"blank","text":""}`)
    expect run_command(index_other) == CommandResult {}
  })
}

// Indexing: slips and limits in tables.

fn expect_tables_refused(source: Str, message: Str) {
  with_index(() => {
    write_file("tables", source)
    expect run_command("index corpus --tables tables --out new") == refused("tables: {message}")
    expect read_file_bytes("new") is none
  })
}

test "a value in the wrong field of the tables is refused" with scenarios {
  (line, message) = each(
    ("00E9;;0065 0301;0;;", "expected the third field to be empty, or a category such as Mn"),
    ("00E9;;;0;0065 0301;", "expected the fifth field to be empty, or one to three letters"),
    ("00E9;;;0;;;0065 0301", "expected the seventh field to be empty, or one digit"),
  )

  expect_tables_refused("0301;;;230;;\n{line}\n", "line 2: {message}")
}

test "a range of marks is refused" with scenarios {
  expect_tables_refused(
    "00E9;;;0;;0065 0301\n\n0300;<Marks, First>;Mn;230;;\n0305;<Marks, Last>;Mn;230;;\n",
    "line 3: a range can't give a class other than 0, a decomposition, or the category Mn, Mc or Me",
  )
}

test "a Hangul line that gives a class is refused" with scenarios {
  expect_tables_refused(
    "AC00;<Hangul Syllable, First>;Lo;0;L;;;;;N;;;;;\n"
      + "D7A3;<Hangul Syllable, Last>;Lo;230;L;;;;;N;;;;;\n",
    "line 2: a range can't give a class other than 0, a decomposition, or the category Mn, Mc or Me",
  )
}

test "a full decomposition may have 32 code points" with scenarios {
  with_index(() => {
    write_file("tables", samples.doubling_tables(5))
    expect run_command(index_other) == CommandResult {}
  })
}

test "a decomposition of over 32 code points is refused, though no text uses it" with scenarios {
  (line_count, name) = each((6, "U+E000"), (40, "U+E022"))
  expect_tables_refused(
    samples.doubling_tables(line_count),
    "the full decomposition of {name} is over the limit of 32 code points",
  )
}

// Indexing: which files are replaced, and how safely.

test "the index never overwrites an input" with scenarios {
  input = each("corpus", "tables")
  with_index(() => {
    before = read_file(input)
    expect run_command("index corpus --tables tables --out {input}")
      == refused("{input}: the index would overwrite an input")
    expect read_file(input) == before
  })
}

test "a corpus isn't replaced if the index's name is left out" with scenarios {
  with_index(() => {
    expect run_command("index --tables tables --out corpus other")
      == refused("corpus: this isn't an index file, so it won't be replaced")
    expect read_file("corpus") == sample_corpus
  })
}

// Damage is kept to the start of a file, so that nearly half of it falls in the signature.
const head_size = 40

// An index that may be cut short, have a byte changed, and have something else after it.
fn random_file(edit rng: Rng) -> List<u8> {
  var file = read_file_bytes("saved") else panic("the index was saved")
  if rng.chance(0.3) { file[rng.below(head_size)] ^= 0x80 }
  file.truncate(pick(edit rng, [0, rng.below(head_size), file.size]))
  file.extend(pick(edit rng, ["", "", "\n", sample_corpus]))
  file
}

test "a file is replaced just when it's empty or a search takes it for an index" (seed: u64)
    with scenarios {
  with_index(() => {
    var rng = random.new(seed)
    mine = random_file(edit rng)
    write_file("mine", mine)
    is_index = run_command("search mine '<name>'") != refused("mine: this isn't an index file")
    outcome = run_command("index corpus --tables tables --out mine")
    if is_index or mine.is_empty() {
      expect outcome == CommandResult {}
      expect read_file_bytes("mine") == read_file_bytes("saved")
    } else {
      expect outcome == refused("mine: this isn't an index file, so it won't be replaced")
      expect read_file_bytes("mine") == mine
    }
  })
}

test "whatever fails, the saved index is the old one or the new one" with scenarios {
  with_index(() => check_all_or_nothing(index_other, reads: [`search saved '"caf"'`]))
}

test "a search or a rebuild can run during a rebuild" with scenarios {
  other_command = each(`search saved '"caf"'`, index_sample)
  with_index(() => check_concurrent(index_other, other_command))
}

// Searching: queries and index files that are refused.

test "a wrong query or index file is refused" with scenarios {
  with_index(() => {
    expect run_command("search saved 'fine['")
      == refused("query: expected a word in quotes, on line 1, column 6")
    expect run_command("search saved '<x>'")
      == refused(`query: no document has a span layer named "x"`)
    expect run_command("search saved '<phrase NP> followed by <phrase VP>'") == refused(
      "query: a tokenization is needed after `by`, as in tokenization[...], on line 1, column 25"
    )
    expect run_command("search corpus '<name>'") == refused("corpus: this isn't an index file")
    expect run_command("search missing '<name>'")
      == CommandResult { exit_code: 2, stderr: "concord: \"missing\": no such file or folder\n" }
    expect run_command("search saved '<name>' --context -1").exit_code == 2
  })
}

test "an unknown layer is refused, even in an optional step" with scenarios {
  with_travel_index(() => {
    expect run_command(`search saved 'fine["Nam" <nmae>?]' --format count`)
      == refused(`query: no document has a span layer named "nmae"`)
  })
}

const checksum_size = 4
const header_size = index_file.signature_size + checksum_size

test "an index whose parts disagree is refused, though its checksum is right" with scenarios {
  with_index(() => {
    saved = read_file_bytes("saved") else panic("the index was saved")
    signature = saved[..index_file.signature_size]
    body = saved[header_size..].replace("York-based caf", "York-based cab")
    write_file("saved", concat([signature, crc.crc32(0, body).be_bytes(), body]))
    expect run_command("search saved '<name>'")
      == refused("saved: the index's parts disagree, so it has to be built again")
  })
}

test "a saved index with no tables and no documents opens" with scenarios {
  with_index(() => {
    write_file("saved", index_file.encode(Index.new(unicode_data.parse(""))))
    expect run_command(`search saved '"a"' --format count`) == CommandResult { stdout: "0\n" }
  })
}

// Searching: words and text in any spelling.

test "a word with two marks is found in each spelling, and not with one of them" with scenarios {
  with_travel_index(() => {
    expect_lines(`'fine["Vie\u0302\u0323t"]' --context 2`, [
      ("trip", 0, 7, "", "Vi\u{ea}\u{323}t", " N"),
      ("trip", 21, 27, ".\n", "Vi\u{1ec7}t", " N"),
    ])
  })
}

test "a text search doesn't find half a syllable" with scenarios {
  expect_syllables(`"\u0b95\u0bc6" or "\u0915" or "\ud558"`, 1, [
    ("ta1", 13, 19, " ", "\u{b95}\u{bc6}", "\u{b9f}\u{bc1}"),
    ("hi", 16, 19, " ", "\u{915}", "\u{932}"),
    ("ko1", 7, 10, " ", "\u{d558}", "\u{b098}"),
  ])
}

test "a whole syllable is found in each spelling, with whole syllables around it" with scenarios {
  expect_syllables(`"\u0b95\u0bca" or "\u0924\u093e" or "\ud55c"`, 1, [
    ("ta1", 0, 6, "", "\u{b95}\u{bca}", "\u{b9f}\u{bc1}"),
    ("ta2", 0, 9, "", "\u{b95}\u{bc6}\u{bbe}", "\u{b9f}\u{bc1}"),
    ("hi", 6, 12, "\u{915}\u{93f}", "\u{924}\u{93e}", "\u{92c}"),
    ("ko1", 0, 3, "", "\u{d55c}", "\u{ad6d}"),
    ("ko2", 0, 9, "", "\u{1112}\u{1161}\u{11ab}", "\u{1100}\u{116e}\u{11a8}"),
  ])
}

test "a token may part a vowel sign from its letter" with scenarios {
  expect_syllables(`signs["\u0915"]`, 0, [("hi", 0, 3, "", "\u{915}", "")])
}

// Searching: relations between layers.

test "a token that crosses the edge of a span overlaps it, and isn't within it" with scenarios {
  with_travel_index(() => {
    expect_lines("'spaces[_] overlapping <name> not within <name>' --context 3", [
      ("trip", 8, 13, "\u{ea}\u{323}t ", "Nam's", " co"),
    ])
  })
}

test "spans that coincide are one hit, and neither is strictly within the other" with scenarios {
  with_travel_index(() => {
    expect_lines(`'<name "e\u0301tat"|""> not strictly within <name>' --context 0`, [
      ("trip", 0, 11, "", "Vi\u{ea}\u{323}t Nam", ""),
      ("trip", 21, 31, "", "Vi\u{1ec7}t Nam", ""),
    ])
  })
}

// Its spans nest and cross, and some stop partway through a token.
const gap_corpus: List<Text> = [
  `{"name":"d","text":"the cat of the dog ran of house",`
    + `"tokens":{"w":[[0,3],[4,7],[8,10],[11,14],[15,18],[19,22],[23,25],[26,31]],`
    + `"sent":[[0,10],[11,24],[24,31]]},`
    + `"spans":{"s":[{"start":0,"end":10},{"start":0,"end":18},{"start":0,"end":25},`
    + `{"start":4,"end":18},{"start":11,"end":24},{"start":11,"end":26},{"start":12,"end":25}]}}`,
]

test "a wide gap is related to spans by its exact offsets" with scenarios {
  gap = `w["the" _{0,99999} "of"]`
  with_corpus(gap_corpus, no_normalization, () => {
    query = "(<s> containing \"dog\") equaling {gap} or sent[(_ containing {gap})]"
    expect_lines("'{query}' --context 0", [
      ("d", 0, 10, "", "the cat of", ""),
      ("d", 0, 25, "", "the cat of the dog ran of", ""),
    ])
    expect_lines("'<s> not strictly containing {gap}' --context 0", [
      ("d", 0, 10, "", "the cat of", ""),
      ("d", 4, 18, "", "cat of the dog", ""),
      ("d", 11, 24, "", "the dog ran o", ""),
      ("d", 12, 25, "", "he dog ran of", ""),
    ])
  })
}

test "a wide gap doesn't equal a span that starts inside a token" with scenarios {
  with_travel_index(() => {
    expect_lines(`'fine[_{0,99999} "Nam"] equaling <name>' --context 0`, [
      ("trip", 0, 11, "", "Vi\u{ea}\u{323}t Nam", ""),
      ("trip", 8, 11, "", "Nam", ""),
      ("trip", 21, 31, "", "Vi\u{1ec7}t Nam", ""),
    ])
  })
}

// Showing hits: the formats.

test "hits are lined up in a table" with scenarios {
  with_index(() => {
    expect run_command(`search saved 'fine["cafe\u0301"] or "The cafe"' --context 3`).stdout
      == "news    19..24  ed   [caf\u{e9}] do\n"
        + "letter  12..18   a   [cafe\u{301}] in\n"
        + "letter  31..39  e\u{302}\u{301}.   [The cafe]ter\n"
  })
}

test "a table shows a line break in a hit as a space" with scenarios {
  with_travel_index(() => {
    expect run_command(`search saved 'fine["." _]' --context 5`)
      == CommandResult { stdout: "trip  19..27  coast  [. Vi\u{1ec7}t] Nam\n" }
  })
}

test "a table can't send a control character to the terminal" with scenarios {
  with_index(() => {
    expect run_command(index_other) == CommandResult {}
    expect run_command(`search saved '"c"'`).stdout == "other  0..1    [c]af\u{e9}\u{fffd}\n"
  })
}

test "JSON keeps the original text exactly" with scenarios {
  with_index(() => {
    expect run_command(`search saved '"Hu\u1ebf"' --format json --context 2`).stdout
      == "\{\"document\":\"letter\",\"start\":22,\"end\":29,"
        + "\"before\":\"n \",\"passage\":\"Hue\u{302}\u{301}\",\"after\":\".\\n\"}\n"
  })
}

test "hits can be counted, and finding none isn't an error" with scenarios {
  with_index(() => {
    expect run_command("search saved '<name>' --format count") == CommandResult { stdout: "3\n" }
    expect run_command("search saved '<name TIME>'") == CommandResult {}
  })
}

// Showing hits: the context.

// The two tokenizations disagree about punctuation and hyphens, and the last document has neither.
const context_corpus: List<Text> = [
  `{"name":"news",`
    + `"text":"So far, the old New York-based caf\u00e9 sells tea, cake and good bread daily.",`
    + `"tokens":{"spaces":[[0,2],[3,7],[8,11],[12,15],[16,19],[20,30],[31,36],[37,42],[43,47],`
    + `[48,52],[53,56],[57,61],[62,67],[68,74]],`
    + `"words":[[0,2],[3,6],[8,11],[12,15],[16,19],[20,24],[25,30],[31,36],[37,42],[43,46],`
    + `[48,52],[53,56],[57,61],[62,67],[68,73]]},"spans":{"name":[{"start":16,"end":24}]}}`,
  `{"name":"letter","text":"(A cafe\u0301 near Zo\u00eb!)",`
    + `"tokens":{"spaces":[[0,2],[3,9],[10,14],[15,21]],"words":[[1,2],[3,9],[10,14],[15,19]]},`
    + `"spans":{"name":[{"start":15,"end":19}]}}`,
  `{"name":"bare","text":"We left Rome early","spans":{"name":[{"start":8,"end":12}]}}`,
]

const context_tables = "00E9;;;0;;0065 0301\n00EB;;;0;;0065 0308\n0301;;;230;;\n0308;;;230;;\n"

fn with_context_index(scene: fn()) { with_corpus(context_corpus, context_tables, scene) }

test "context in characters has thirty on each side by default" with scenarios {
  with_context_index(() => {
    expect_lines(`'"caf\u00e9 sells"'`, [
      (
        "news",
        31,
        42,
        "o far, the old New York-based ",
        "caf\u{e9} sells",
        " tea, cake and good bread dail",
      ),
    ])
  })
}

test "context in tokens has five on each side by default" with scenarios {
  with_context_index(() => {
    expect_lines(`'words["caf\u00e9"]' --context-in words`, [
      ("news", 31, 36, "the old New York-based ", "caf\u{e9}", " sells tea, cake and good"),
      ("letter", 3, 9, "A ", "cafe\u{301}", " near Zo\u{eb}"),
    ])
  })
}

test "context may count a tokenization that the query doesn't use" with scenarios {
  with_context_index(() => {
    expect_lines(`'words["caf\u00e9"]' --context-in spaces --context 2`, [
      ("news", 31, 36, "New York-based ", "caf\u{e9}", " sells tea,"),
      ("letter", 3, 9, "(A ", "cafe\u{301}", " near Zo\u{eb}!)"),
    ])
  })
}

test "the rest of a token counts as one, and a document with no tokens has no context"
    with scenarios {
  with_context_index(() => {
    expect_lines(`'<name>' --context-in spaces --context 1`, [
      ("news", 16, 24, "old ", "New York", "-based"),
      ("letter", 15, 19, "near ", "Zo\u{eb}", "!)"),
      ("bare", 8, 12, "", "Rome", ""),
    ])
    expect_lines(`'"ork"' --context-in spaces --context 2`, [
      ("news", 21, 24, "New Y", "ork", "-based caf\u{e9}"),
    ])
  })
}

test "a context of no tokens is empty, even inside a token" with scenarios {
  with_context_index(() => {
    expect_lines(`'"ork"' --context-in spaces --context 0`, [("news", 21, 24, "", "ork", "")])
  })
}

test "context in tokens doesn't part a vowel sign from its letter" with scenarios {
  with_corpus(syllable_corpus, syllable_tables, () => {
    expect_lines(`'"\u0915\u093f" or "\u092c"' --context-in signs --context 1`, [
      ("hi", 0, 6, "", "\u{915}\u{93f}", "\u{924}\u{93e}"),
      ("hi", 12, 15, "\u{924}\u{93e}", "\u{92c}", ""),
    ])
  })
}

test "context in tokens takes in an accent that its last token leaves out" with scenarios {
  menu = `{"name":"menu","text":"un cafe\u0301 noir","tokens":{"w":[[0,2],[3,7],[10,14]]}}`
  next = `{"name":"next","text":"the cat","tokens":{"w":[[0,3],[4,7]]}}`
  with_corpus([menu, next], context_tables, () => {
    expect_lines(`'w["un"] or "caf\u00e9"' --context-in w --context 1`, [
      ("menu", 0, 2, "", "un", " cafe\u{301}"),
      ("menu", 3, 9, "un ", "cafe\u{301}", " noir"),
    ])
  })
}

test "context in tokens is lined up in a table" with scenarios {
  with_context_index(() => {
    expect run_command(`search saved 'words["caf\u00e9"]' --context 1 --context-in spaces`)
      == CommandResult {
        stdout: "news    31..36  York-based   [caf\u{e9}] sells\n"
          + "letter    3..9          (A   [cafe\u{301}] near\n",
      }
  })
}

test "context in tokens doesn't change the count" with scenarios {
  with_context_index(() => {
    expect run_command("search saved '<name>' --context-in words --format count")
      == CommandResult { stdout: "3\n" }
  })
}

test "an unknown tokenization for context is refused, even with nothing to show" with scenarios {
  with_context_index(() => {
    format = each("count", "table", "json")
    expect run_command("search saved '\"absent\"' --context-in fine --format {format}")
      == refused(`--context-in: no document has a tokenization named "fine"`)
  })
}

// The examples in README.md.

test "the first examples in README.md run as shown" with scenarios {
  with_index(() => {
    expect run_command(`search saved 'fine["caf\u00e9"] within <phrase NP>' --context 12`).stdout
      == "news    19..24   York-based   [caf\u{e9}] doesn't clo\n"
        + "letter  12..18  We met at a   [cafe\u{301}] in Hue\u{302}\u{301}. The\n"

    query = "spaces[_] overlapping <name> not within <name>"
    expect run_command("search saved '{query}' --context 12").stdout
      == "news     8..18      The New   [York-based] caf\u{e9} doesn'\n"
        + "letter  22..30  t a cafe\u{301} in   [Hue\u{302}\u{301}.] The cafeter\n"
    expect_lines(`'"caf\u00e9 in"' --context 2`, [("letter", 12, 21, "a ", "cafe\u{301} in", " H")])
  })
}

test "the examples of phrases in README.md run as shown" with scenarios {
  with_index(() => {
    expect run_command(`search saved 'fine[("It" or <phrase NP>) <phrase VP>]' --context 0`).stdout
      == "news   0..38    [The New York-based caf\u{e9} doesn't close]\n"
        + "news  40..52    [Zo\u{eb} runs it]\n"

    query = `<name> preceded by fine["The"|"in"] not followed by fine["."]`
    expect run_command("search saved '{query}' --context 4").stdout
      == "news  4..12  The   [New York]-bas\n"
  })
}

test "the examples of context in README.md run as shown" with scenarios {
  with_index(() => {
    expect run_command(`search saved 'fine["caf\u00e9"]' --context-in spaces --context 2`).stdout
      == "news    19..24  New York-based   [caf\u{e9}] doesn't close.\n"
        + "letter  12..18            at a   [cafe\u{301}] in Hue\u{302}\u{301}.\n"
    expect run_command(`search saved '"ork"' --context-in spaces --context 1`).stdout
      == "news  9..12  Y  [ork]-based\n"
  })
}
