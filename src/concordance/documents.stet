// A text with its annotations, as a caller gives it. Offsets count bytes of the UTF-8 text, from 0,
// and a passage includes its start and excludes its end.
import json { Json }

pub data Document is Json {
  name: Text,
  text: Text,
  // Each tokenization's tokens, as (start, end), in any order. They may leave gaps.
  tokens: Map<Text, List<(Int, Int)>> = Map(),
  // Each layer's spans, in any order. They may nest, cross or coincide.
  spans: Map<Text, List<Span>> = Map(),
}

pub data Span { start: Int, end: Int, label: Text = "" }

pub table Problem   | message: Str {
  empty             | "doesn't end after it starts"
  outside_text      | "reaches outside the text"
  splits_code_point | "splits a code point (offsets count UTF-8 bytes)"
  overlaps_token    | "overlaps another token"
}

pub data BadAnnotation { layer: Text, start: Int, end: Int, problem: Problem }

BadAnnotation is Shown {
  fn text(self) -> Text {
    "in {json.quote(@layer)}, {@start}..{@end} {@problem.message}"
  }
}

// Whether the offsets cut some whole code points out of the text.
pub spec fn is_passage(text: [u8], start: Int, end: Int) -> Bool {
  start < end and text.is_boundary(start) and text.is_boundary(end)
}

// Every token and span cuts a passage from the text, and no two tokens of one tokenization overlap.
pub spec fn Document.is_valid(self) -> Bool {
  (every _, tokens in @tokens { are_tokens(@text, tokens) }) and every _, spans in @spans {
    every span in spans { is_passage(@text, span.start, span.end) }
  }
}

pub spec fn are_tokens(text: [u8], tokens: [(Int, Int)]) -> Bool {
  (every token in tokens { is_passage(text, token.0, token.1) }) and every j in 0..tokens.size {
    every i in 0..j { tokens[i].1 <= tokens[j].0 or tokens[j].1 <= tokens[i].0 }
  }
}

pub fn Document.check(self) fails BadAnnotation {
  claim succeeds == @is_valid()

  for layer, tokens in @tokens { check_tokens(@text, layer, tokens) }
  for layer, spans in @spans {
    for span in spans { check_passage(@text, layer, span.start, span.end) }
  }
}

fn check_tokens(text: Str, layer: Str, tokens: [(Int, Int)]) fails BadAnnotation {
  claim succeeds == are_tokens(text, tokens)

  in_order = tokens.sorted()
  var previous_end = 0
  for at, (start, end) in in_order {
    invariant are_tokens(text, in_order[..at])
    invariant previous_end == if at == 0 { 0 } else { in_order[at - 1].1 }

    check_passage(text, layer, start, end)
    if start < previous_end {
      fail BadAnnotation { layer, start, end, problem: :overlaps_token }
    }

    previous_end = end
  }
}

fn check_passage(text: Str, layer: Str, start: Int, end: Int) fails BadAnnotation {
  claim succeeds == (text.slice(start, end) is some(passage) and not passage.is_empty())
  claim succeeds == is_passage(text, start, end)

  problem: Problem = if end <= start {
    :empty
  } else if start < 0 or end > text.size {
    :outside_text
  } else if not text.is_boundary(start) or not text.is_boundary(end) {
    :splits_code_point
  } else {
    return
  }

  fail BadAnnotation { layer, start, end, problem }
}
