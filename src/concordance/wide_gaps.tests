// A gap may be as wide as a whole document. A search must then need memory for its hits, and not
// for every way to cross the gap.
import random { Rng }
import tasks
import ./documents { Document, Span }
import ./index { Hit, Index }
import ./queries
import ./samples { pick }
import ./unicode_data

const word_count = 10_000
const sentence_size = 10

// One document, in which each letter is a token of `w`, and each `span_size` make a span of `s`
// and a token of `sent`.
fn index_of_letters(text: Str, span_size: Size = sentence_size) -> Index {
  tokens: List<(Int, Int)> = List.filled_by(text.size, at => (at, at + 1))
  sentences = List.filled_by(text.size / span_size, at => Span {
    start: at * span_size,
    end: (at + 1) * span_size,
  })

  var built = Index.new(unicode_data.parse("") catch e { panic("{e}") })
  built.add(Document {
    name: "novel",
    text,
    tokens: Map.of_pairs([("w", tokens), ("sent", sentences.map(span => (span.start, span.end)))]),
    spans: Map.of_pairs([("s", sentences)]),
  }) catch e {
    panic("{e}")
  }

  built
}

// A list of every run from a common word to the end of the document would be far over this limit.
fn search_in_little_memory(built: Index, source: Str) -> List<Hit> {
  query = queries.parse(source)
  tasks.isolated(limits: tasks.Limits { memory: 8 << 20 }, () => built.search(query))
}

test "two words in one sentence are found, however wide the gap between them may be" {
  built = index_of_letters("a..b......".repeat(word_count / sentence_size))
  query = each(`w["a" _{0,99999} "b"] within <s>`, `<s> containing w["a" _{0,99999} "b"]`)
  expect search_in_little_memory(built, query).size == word_count / sentence_size
}

test "a wide gap between phrases, or inside a step, is found in one sentence in little memory" {
  built = index_of_letters("a..b......".repeat(word_count / sentence_size))
  sequence = each(
    `w[w["a"] _{0,99999} w["b"]]`,
    `w["a" ("." or "c"){0,99999} "b"]`,
    `w[w[w["a" _{0,99999} "b"]] "."]`,
    `w[("c" or w["a" _{0,99999} "b"] containing "b") "."]`,
  )

  query = each("{sequence} within <s>", "<s> containing {sequence}")
  expect search_in_little_memory(built, query).size == word_count / sentence_size
}

test "a common word is found between two rare ones that are far apart" {
  built = index_of_letters("x" + "a.".repeat(word_count / 2) + "y")
  expect search_in_little_memory(built, `w["x" _{0,99999} "a" _{0,99999} "y"]`)
    == [Hit { document: 0, start: 0, end: word_count + 2 }]
}

fn random_letters(edit rng: Rng, letters: Str, count: Size) -> Text {
  List.filled_by(count, _ => "{Char(pick(edit rng, letters.bytes))}").join("")
}

// The letters are the words, an underscore is any token, and between each two there's a gap.
fn sequence_of(letters: Str, gap: Size, is_nested: Bool = false) -> Text {
  words = letters.char_list().map(c => if c == '_' { "_" } else { "\"{c}\"" })
  items = words.map(word => if is_nested { "w[{word}]" } else { word })
  "w[{items.join(" _\{0,{gap}} ")}]"
}

// In each of these, only a match of GAPPED that lies in one sentence can matter.
const sentence_queries: List<Text> = [
  "GAPPED within <s>",
  "GAPPED strictly within <s>",
  "GAPPED equaling <s>",
  `GAPPED containing "ab" not overlapping "bbb" within <s>`,
  `(GAPPED or "aa") within <s>`,
  `(GAPPED not containing "ab") within <s>`,
  "<s> equaling GAPPED",
  "<s> containing GAPPED",
  "<s> not strictly containing GAPPED",
]

test "a gap that's wider than a sentence changes nothing inside one" (seed: u64) {
  var rng = random.new(seed)
  built = index_of_letters(random_letters(edit rng, "ab...", word_count))
  letters = random_letters(edit rng, "ab_", rng.between(2, 4))
  query = pick(edit rng, sentence_queries)
  expect search_in_little_memory(built, query.replace("GAPPED", sequence_of(letters, word_count)))
    == built.search(queries.parse(query.replace("GAPPED", sequence_of(letters, sentence_size))))
}

test "inside a step, a gap that's wider than a sentence changes nothing in one" (seed: u64) {
  var rng = random.new(seed)
  built = index_of_letters(random_letters(edit rng, "ab...", word_count))
  letters = random_letters(edit rng, "ab_", rng.between(2, 4))
  sequence = pick(edit rng, ["w[GAPPED]", `w[_? (GAPPED or "b") _]`, "w[GAPPED\{1,2}]"])
  query = pick(edit rng, sentence_queries).replace("GAPPED", sequence)
  expect search_in_little_memory(built, query.replace("GAPPED", sequence_of(letters, word_count)))
    == built.search(queries.parse(query.replace("GAPPED", sequence_of(letters, sentence_size))))
}

// Each of these finds the sentences that meet CONDITION.
const sentence_spellings: List<Text> = [
  "<s> CONDITION",
  "sent[_] CONDITION",
  "sent[(_ CONDITION)]",
  `sent[("none" or _ CONDITION)]`,
  "w[(<s> CONDITION)]",
  "w[_\{10}] within <s> CONDITION",
]

// So does each of these, if SENTENCES finds them all.
const sentence_wrappers: List<Text> = [
  "(SENTENCES) CONDITION",
  "(SENTENCES or <s>) CONDITION",
  `(SENTENCES not containing "none") CONDITION`,
  "sent[(_ within (SENTENCES) CONDITION)]",
]

const inward_relations: List<Text> = ["containing", "strictly containing", "equaling"]

fn random_condition(edit rng: Rng) -> Text {
  relation = pick(edit rng, inward_relations)
  if rng.chance(0.3) { "not {relation} GAPPED" } else { "{relation} GAPPED" }
}

test "it doesn't matter how the sentences that hold a gap are asked for" (seed: u64) {
  var rng = random.new(seed)
  built = index_of_letters(random_letters(edit rng, "ab...", word_count))
  letters = random_letters(edit rng, "ab_", rng.between(2, 4))
  var query = pick(edit rng, sentence_spellings)
  for _ in 0..rng.below(3) {
    wrapper = pick(edit rng, sentence_wrappers)
    query = wrapper.replace("SENTENCES", query.replace("CONDITION", ""))
  }

  condition = random_condition(edit rng)
  wide = condition.replace("GAPPED", sequence_of(letters, word_count, is_nested: rng.chance(0.5)))
  narrow = condition.replace("GAPPED", sequence_of(letters, sentence_size))
  expect search_in_little_memory(built, query.replace("CONDITION", wide))
    == built.search(queries.parse("<s> {narrow}"))
}

// Whether the text has these letters in order, where an underscore is any letter.
fn has_in_order(text: Str, letters: Str) -> Bool {
  var seen = 0
  for letter in text.bytes {
    if letters.get(seen) is some(wanted) and (wanted == letter or wanted == '_') { seen += 1 }
  }

  seen == letters.size
}

fn relates_to_letters(text: Str, relation: Str, letters: Str) -> Bool {
  (last, last_letter) = (text.size - 1, letters.size - 1)
  match relation {
    "containing" => has_in_order(text, letters)
    "strictly containing" => has_in_order(text[1..], letters) or has_in_order(text[..last], letters)
    else => has_in_order(text[..1], letters[..1])
      and has_in_order(text[1..last], letters[1..last_letter])
      and has_in_order(text[last..], letters[last_letter..])
  }
}

test "a span of any length is tested for a gap in little memory" (
  seed: u64,
  is_negated: Bool,
  is_nested: Bool,
) {
  // An x is only at the edge of a span, where it decides what's strictly inside.
  var rng = random.new(seed)
  size = pick(edit rng, [100, 1_000, word_count / 2])
  spans = List.filled_by(word_count / size, _ => {
    random_letters(edit rng, "ax", 1)
      + random_letters(edit rng, pick(edit rng, ["ab...", "a."]), size - 2)
      + random_letters(edit rng, "bx", 1)
  })

  letters = random_letters(edit rng, "abx_", rng.between(2, 4))
  relation = pick(edit rng, inward_relations)
  var expected = List<Hit>()
  for at, span in spans {
    if relates_to_letters(span, relation, letters) != is_negated {
      expected.push(Hit { document: 0, start: at * size, end: (at + 1) * size })
    }
  }

  gapped = sequence_of(letters, word_count, is_nested)
  other = if rng.chance(0.3) { "({gapped} or \"none\")" } else { gapped }
  condition = "{if is_negated { "not" } else { "" }} {relation} {other}"
  query = pick(edit rng, ["<s> {condition}", "w[<s>] {condition}", "sent[(_ {condition})]"])
  expect search_in_little_memory(index_of_letters(spans.join(""), size), query) == expected
}

test "a gap isn't listed to limit one that only looks costlier" {
  built = index_of_letters("a........b".repeat(word_count / sentence_size))
  subject = each(`w["a" _{0,9999} "b"]`, `w[_{1,30}]`)
  (other, count) = each(
    (`(w[_{1,99999}] within <s>)`, word_count / sentence_size),
    (`w["a" "."{0,99999} "b"]`, word_count / sentence_size),
    (`w["a" _{0,99999} "b" "b"]`, 0),
  )

  query = "({subject} equaling {other}) containing <s>"
  expect search_in_little_memory(built, query).size == count
}

test "a rare word at either end can be followed across any number of wide gaps" (
  seed: u64,
  is_nested: Bool,
) {
  var rng = random.new(seed)
  text = "x" + random_letters(edit rng, "ab...", word_count)
  letters = "x" + random_letters(edit rng, "ab", rng.between(1, 4))

  // A hit ends at each copy of the last letter, once the others have all been seen in order.
  var ends = List<Size>(), seen = 0
  for at, letter in text.bytes {
    if letter != letters[seen] { continue }
    if seen < letters.size - 1 { seen += 1 } else { ends.push(at + 1) }
  }

  expect search_in_little_memory(
    index_of_letters(text),
    sequence_of(letters, word_count, is_nested),
  ) == ends.map(end => Hit { document: 0, start: 0, end })
  expect search_in_little_memory(
    index_of_letters(mirror(text)),
    sequence_of(mirror(letters), word_count, is_nested),
  ) == ends.reversed().map(end => Hit { document: 0, start: text.size - end, end: text.size })
}

fn mirror(text: Str) -> Text { text.bytes.reversed().utf8_lossy() }
