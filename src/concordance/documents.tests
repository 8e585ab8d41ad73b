const text = "caf\u{e9}s"

fn with_tokens(take tokens: List<(Int, Int)>) -> Document {
  Document { name: "d", text, tokens: Map.of_pairs([("words", tokens)]) }
}

fn with_spans(take spans: List<Span>) -> Document {
  Document { name: "d", text, spans: Map.of_pairs([("words", spans)]) }
}

test "a token or a span has to cut a passage from the text" {
  (start, end, problem) = each(
    (2, 2, Problem.empty),
    (3, 1, Problem.empty),
    (-1, 2, Problem.outside_text),
    (0, 7, Problem.outside_text),
    (Int.min_value(), Int.max_value(), Problem.outside_text),
    (0, 4, Problem.splits_code_point),
    (4, 6, Problem.splits_code_point),
  )

  refusal = BadAnnotation { layer: "words", start, end, problem }
  expect with_tokens([(start, end)]).check() fails refusal
  expect with_spans([Span { start, end }]).check() fails refusal
}

test "tokens may come in any order and touch, but not overlap" {
  with_tokens([(5, 6), (0, 2), (2, 3)]).check()
  expect with_tokens([(2, 5), (0, 3)]).check() fails BadAnnotation { problem: :overlaps_token, .. }
  expect with_tokens([(0, 3), (0, 3)]).check() fails BadAnnotation { problem: :overlaps_token, .. }
}

test "spans may nest, cross and coincide" {
  with_spans([(0, 6), (0, 3), (2, 5), (0, 6)].map(((start, end)) => Span { start, end })).check()
}

test "a document is read from JSON" {
  expect json.decode_strict<Document>(`{"name":"d","text":"caf\u00e9s","tokens":{"words":[[0,6]]}}`)
    == with_tokens([(0, 6)])
  expect json.decode_strict<Document>(
    `{"name":"d","text":"caf\u00e9s","spans":{"words":[{"start":0,"end":6,"label":"N"}]}}`
  ) == with_spans([Span { start: 0, end: 6, label: "N" }])
}
