import ./documents { BadAnnotation, Span }
import ./samples { index_of }

// The two tokenizations disagree about "don't" and about "New York-based".
fn news() -> Document {
  Document {
    name: "news",
    text: "New York-based caf\u{e9}s don't close",
    tokens: Map.of_pairs([
      ("spaces", [(0, 3), (4, 14), (15, 21), (22, 27), (28, 33)]),
      ("fine", [(0, 3), (4, 8), (8, 9), (9, 14), (15, 21), (22, 24), (24, 27), (28, 33)]),
    ]),
    spans: Map.of_pairs([
      ("name", [Span { start: 0, end: 8, label: "PLACE" }]),
      (
        "phrase",
        [
          Span { start: 0, end: 21, label: "NP" },
          Span { start: 0, end: 8, label: "NP" },
          Span { start: 0, end: 8, label: "NML" },
          Span { start: 22, end: 33, label: "pr\u{e9}dicat" },
        ],
      ),
    ]),
  }
}

fn sign() -> Document {
  Document {
    name: "sign",
    text: "cafe\u{301}s close",
    tokens: Map.of_pairs([("spaces", [(8, 13), (0, 7)])]),
  }
}

fn corpus() -> Index {
  index_of([news(), Document { name: "empty", text: "" }, sign()])
}

fn hits(query: Str) -> List<Hit> { corpus().search(queries.parse(query)) }

fn passages(query: Str) -> List<Text> {
  index = corpus()
  hits(query).map(hit => "{index.line(hit, 0).passage}")
}

test "a word is found in each spelling, with offsets into its own document" {
  expect hits(each(`spaces["caf\u00e9s"]`, `spaces["cafe\u0301s"]`, `"caf\u00e9s"`))
    == [Hit { document: 0, start: 15, end: 21 }, Hit { document: 2, start: 0, end: 7 }]
  expect hits(`spaces["cafes"] or "cafe"`) == []
}

test "a sequence follows one tokenization, in one document" {
  expect passages(`fine["do" "n't"]`) == ["don't"]
  expect passages(`spaces["do" "n't"]`) == []
  expect passages(`spaces["close" _] or "closecaf\u00e9"`) == []
}

test "layers that disagree about word boundaries compare by position" {
  expect passages("fine[_] within <name>") == ["New", "York"]
  expect passages("spaces[_] within <name>") == ["New"]
  expect passages("spaces[_] overlapping <name>") == ["New", "York-based"]
  expect passages("spaces[_] strictly containing fine[_]") == ["York-based", "don't"]
  expect passages(`fine[(_ within <name PLACE>){2} "-" _]`) == ["New York-based"]
}

test "what comes next skips no token or part of one, and needn't meet a token's ends" {
  expect passages(`<name> followed by fine["-"]`) == ["New York"]
  expect passages(`<name> followed by fine["based"] or <name> followed by spaces[_]`) == []
  expect passages(`"based" followed by spaces[_] not preceded by spaces[_]`) == ["based"]
  expect passages(`"w " preceded by spaces[_] or "w " followed by spaces[_]`) == ["w "]
  expect passages(`fine[(_ preceded by fine["do"]) _]`) == ["n't close"]
}

test "nothing comes next after the end of a document" {
  expect hits(`"close" followed by spaces[_]`) == []
  expect hits(`spaces["caf\u00e9s"] not preceded by spaces[_]`)
    == [Hit { document: 2, start: 0, end: 7 }]
}

test "a passage is found once, however many spans or choices lead to it" {
  expect passages(`<phrase NP|NML> or <name> or "New York"`)
    == ["New York", "New York-based caf\u{e9}s"]
  expect passages(`fine["York"|"York"] within <phrase>`) == ["York"]
  expect passages("<phrase> strictly within <phrase>") == ["New York"]
}

test "a span's label is found in another spelling" {
  expect passages(`<phrase "pre\u0301dicat">`) == ["don't close"]
}

test "an unknown layer is refused, even where nothing would match" {
  expect hits(`"zebra" not within <nmae>`) fails UnknownLayer.spans("nmae")
  expect hits(`"zebra" not followed by fien[_]`) fails UnknownLayer.tokenization("fien")
  expect hits(`fine["zebra" <nmae>{0}]`) fails UnknownLayer.spans("nmae")
  expect hits(`fine["zebra" fien[_]?]`) fails UnknownLayer.tokenization("fien")
  expect hits("name[_]") fails UnknownLayer.tokenization("name")
}

test "context counts whole characters, and stops at the document's ends" {
  index = corpus()
  line = index.line(Hit { document: 2, start: 8, end: 10 }, 3)
  expect (line.document, line.before, line.passage, line.after)
    == ("sign", "e\u{301}s ", "cl", "ose")
  expect index.line(Hit { document: 2, start: 8, end: 10 }, 99).before == "cafe\u{301}s "
}

fn token_context(index: Index, query: Str, name: Text, count: Size) -> List<(Text, Text)> {
  context = index.context_in(name)
  index.search(queries.parse(query)).map(hit => {
    line = context.line(hit, count)
    ("{line.before}", "{line.after}")
  })
}

test "context in tokens counts the rest of a token as one" {
  expect token_context(corpus(), `"ork"`, "spaces", 0) == [("", "")]
  expect token_context(corpus(), `"ork"`, "spaces", 1) == [("Y", "-based")]
  expect token_context(corpus(), `"ork"`, "fine", 2) == [("New Y", "-based")]
}

test "context in tokens takes what its own document has" {
  count = each(9, Size.largest())
  expect token_context(corpus(), `"caf\u00e9s"`, "spaces", count)
    == [("New York-based ", " don't close"), ("", " close")]
  expect token_context(corpus(), `"close"`, "fine", count)
    == [("New York-based caf\u{e9}s don't ", ""), ("", "")]
}

test "context in tokens runs on to the edge of a character that its outermost token splits" {
  // The tokens are the first letter's last mark, the "x", and the last letter without its marks.
  tokens = Map<Text, List<(Int, Int)>>.of_pairs([("parts", [(5, 7), (8, 9), (10, 11)])])
  letter = "e\u{302}\u{301}"
  index = index_of([Document { name: "d", text: "a {letter} x {letter} b", tokens }])
  expect token_context(index, `"x"`, "parts", 1) == [("{letter} ", " {letter}")]

  // A side with no token stays empty, even where the hit itself splits a character.
  expect token_context(index, `parts["\u0301"|"e"]`, "parts", 1) == [("", " x"), ("x ", "")]
}

test "context needs a tokenization that some document has, even if it's empty" {
  expect token_context(corpus(), `"zebra"`, "name", 5) fails UnknownLayer.tokenization("name")
  bare = Document { name: "bare", text: "a b c", tokens: Map.of_pairs([("words", [])]) }
  expect token_context(index_of([bare]), `"b"`, "words", 5) == [("", "")]
}

test "a refused document changes nothing" {
  var index = corpus()
  expect index.add(sign()) fails RepeatedName { name: "sign" }
  expect index.add(Document { ..news(), name: "cut", text: "New" }) fails BadAnnotation { .. }
  expect index == corpus()
}

test "the deepest query that parses can be searched" {
  expect passages("fine[(_ within ".repeat(199) + "<name>" + ")]".repeat(199)) == ["New", "York"]
  expect passages("fine[".repeat(201) + "<name>" + "]".repeat(201)) == ["New York"]
  expect passages(`fine[("x" or `.repeat(199) + "<name>" + ")]".repeat(199)) == ["New York"]
}

test "contents with a repeated name, or a text out of place, aren't restored" {
  var contents = corpus().contents
  expect Index.restore(contents) == corpus()
  match each(0..3) {
    0 => contents.entries[2].name = "news"
    1 => contents.entries[0].base = 1
    else => contents.entries[2].base -= 1
  }

  expect Index.restore(contents) is none
}

test "a span that doesn't cut a passage from one text isn't restored" {
  spans = Map<Text, List<Span>>.of_pairs([("phrase", [Span { start: 1, end: 3 }])])
  texts = each<List<Text>>([], ["ab"], ["ab", "c"], ["\u{e9}c"], ["ab\u{e9}"])
  var contents = index_of(texts.map(text => Document { name: text, text })).contents
  contents.span_layers = index_of([Document { name: "d", text: "abc", spans }]).contents.span_layers
  expect Index.restore(contents) is none
}
