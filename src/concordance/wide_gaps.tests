// A gap may be as wide as a whole document. A search must then need memory for its hits, and not
// for every way to cross the gap.
import tasks
import ./documents { Document, Span }
import ./index { Hit, Index }
import ./queries
import ./unicode_data

const word_count = 10_000
const sentence_size = 10

// One document, in which each letter is a token of `w`, and each ten make a span of `s`.
fn index_of(text: Str) -> Index {
  tokens: List<(Int, Int)> = List.filled_by(text.size, at => (at, at + 1))
  sentences = List.filled_by(text.size / sentence_size, at => Span {
    start: at * sentence_size,
    end: (at + 1) * sentence_size,
  })

  var built = Index.new(unicode_data.parse("") catch e { panic("{e}") })
  built.add(Document {
    name: "novel",
    text,
    tokens: Map.of_pairs([("w", tokens)]),
    spans: Map.of_pairs([("s", sentences)]),
  }) catch e {
    panic("{e}")
  }

  built
}

// A list of every run from a common word to the end of the document would be far over this limit.
fn search_in_little_memory(built: Index, source: Str) -> List<Hit> {
  query = queries.parse(source)
  tasks.isolated(limits: tasks.Limits { memory: 8 << 20 }, () => built.search(query))
}

test "two words in one sentence are found, however wide the gap between them may be" {
  built = index_of("a..b......".repeat(word_count / sentence_size))
  query = each(`w["a" _{0,99999} "b"] within <s>`, `<s> containing w["a" _{0,99999} "b"]`)
  expect search_in_little_memory(built, query).size == word_count / sentence_size
}

test "a common word is found between two rare ones that are far apart" {
  built = index_of("x" + "a.".repeat(word_count / 2) + "y")
  expect search_in_little_memory(built, `w["x" _{0,99999} "a" _{0,99999} "y"]`)
    == [Hit { document: 0, start: 0, end: word_count + 2 }]
}
