// Sequences whose steps are phrases, and conditions on what comes next.
import ./documents { Document, Span }
import ./index { Index }
import ./queries
import ./samples { index_of }

type Ranges = List<(Int, Int)>

fn between_spaces(text: Str) -> Ranges {
  var tokens = Ranges(), start = 0
  for word in text.split(' ') {
    tokens.push((start, start + word.size))
    start += word.size + 1
  }

  tokens
}

fn labeled(label: Str, ranges: Ranges) -> List<Span> {
  ranges.map(((start, end)) => Span { start, end, label })
}

// `fine` is the same as `spaces`, except that it also parts tokens at the cuts.
fn document(name: Str, text: Str, cuts: [Int], take spans: Map<Text, List<Span>>) -> Document {
  spaces = between_spaces(text)
  fine = spaces.flat_map(((start, end)) => {
    edges = [start] + cuts.filter(cut => start < cut < end) + [end]
    List.filled_by(edges.size - 1, at => (edges[at], edges[at + 1]))
  })

  Document { name, text, tokens: Map.of_pairs([("spaces", spaces), ("fine", fine)]), spans }
}

fn phrases(nouns: Ranges, verbs: Ranges) -> Map<Text, List<Span>> {
  Map.of_pairs([("phrase", labeled("NP", nouns) + labeled("VP", verbs))])
}

// Each word is a span of `s`, and so is each pair of neighbors.
fn grid(word_count: Size) -> Document {
  text = List.filled(word_count, "x").join(" ")
  words = between_spaces(text)
  pairs = words[1..].map(((start, end)) => (start - 2, end))
  Document {
    name: "grid",
    text,
    tokens: Map.of_pairs([("w", words)]),
    spans: Map.of_pairs([("s", labeled("", words + pairs))]),
  }
}

fn corpus() -> Index {
  menu = phrases([(0, 9), (13, 18), (22, 27), (13, 27), (0, 27)], [])
  var news = phrases([(0, 22), (2, 10), (33, 38), (40, 43)], [(23, 38), (44, 48)])
  news["name"] = labeled("PLACE", [(2, 10), (33, 38)])
  index_of([
    document("menu", "the price of a cup of the\u{301}", [], menu),
    document("rest", "of milk, it rose and its unit rose", [7], phrases([(3, 7)], [(12, 34)])),
    document(
      "news",
      "A New York-based caf\u{e9} opened in Hu\u{1ebf}. Tea sold",
      [10, 11, 38],
      news,
    ),
    Document { name: "bare", text: "prices fell", spans: phrases([(0, 6)], [(7, 11)]) },
    grid(80),
  ])
}

fn found(query: Str) -> List<Text> {
  built = corpus()
  built.search(queries.parse(query)).map(hit => {
    line = built.line(hit, 0)
    "{line.document} {line.start}..{line.end} {line.passage}"
  })
}

test "where phrases nest, every choice counts, and each passage is shown once" {
  expect found(`fine[<phrase NP> fine["of" <phrase NP>]{1,2}]`) == [
    "menu 0..18 the price of a cup",
    "menu 0..27 the price of a cup of the\u{301}",
    "menu 13..27 a cup of the\u{301}",
  ]
}

test "a step may end inside a token, but the rest of that token isn't skipped" {
  query = `spaces["in" <name>] or spaces[<name> "caf\u00e9"]`
    + ` or spaces[fine["based"] "caf\u00e9"] or spaces[<name> fine["-"]]`
  expect found(query)
    == ["news 2..11 New York-", "news 11..22 based caf\u{e9}", "news 30..38 in Hu\u{1ebf}"]
}

test "a choice may have conditions, and a word in one is a whole token" {
  expect found(`fine[("it" or <phrase NP> not containing <name>) ("rose" or <phrase VP>)]`)
    == ["rest 9..16 it rose", "rest 9..34 it rose and its unit rose", "news 40..48 Tea sold"]
}

test "each repeat may take another choice" {
  expect found(`fine[("in" or "." or <name> preceded by fine["in"]){3}]`)
    == ["news 30..39 in Hu\u{1ebf}."]
}

test "a phrase is kept for what comes before and after it, in its own document" {
  expect found(`<phrase NP> preceded by fine["of"|"in"] not followed by fine["of"]`) == [
    "menu 13..27 a cup of the\u{301}",
    "menu 22..27 the\u{301}",
    "rest 3..7 milk",
    "news 33..38 Hu\u{1ebf}",
  ]
}

test "a document with no tokens has no hit for a sequence, even of spans alone" {
  expect found("fine[<phrase NP> <phrase VP>]")
    == ["news 0..38 A New York-based caf\u{e9} opened in Hu\u{1ebf}", "news 40..48 Tea sold"]
  expect found(`fine[<phrase VP>] containing "fell" or "prices" followed by fine[<phrase>]`) == []
  expect found(`"prices" not followed by fine[<phrase>]`) == ["bare 0..6 prices"]
}

test "a passage that can be divided in billions of ways is found at once" {
  expect found("w[<s>\{40,80}]").size == 861
  expect found("w[{"<s>? ".repeat(79)} <s>]").size == 80 * 81 / 2
}

test "a count may be far larger than any document" {
  expect found("w[<s>\{1,{1 << 56}}]").size == 80 * 81 / 2
  expect found("w[<s>\{{1 << 56}}]") == []
}
