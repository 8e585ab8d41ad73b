// A text with its annotations, as a caller gives it. Offsets count bytes of the UTF-8 text, from 0,
// and a passage includes its start and excludes its end.
import json { Json }

pub data Document is Json {
  name: Text,
  text: Text,
  // Each tokenization's tokens, as (start, end), in any order. They may leave gaps.
  tokens: Map<Text, List<(Int, Int)>> = Map(),
  // Each layer's spans, in any order. They may nest, cross or coincide.
  spans: Map<Text, List<Span>> = Map(),
}

pub data Span { start: Int, end: Int, label: Text = "" }

pub table Problem   | message: Str {
  empty             | "doesn't end after it starts"
  outside_text      | "reaches outside the text"
  splits_code_point | "splits a code point (offsets count UTF-8 bytes)"
  overlaps_token    | "overlaps another token"
}

pub data BadAnnotation { layer: Text, start: Int, end: Int, problem: Problem }

BadAnnotation is Shown {
  fn text(self) -> Text {
    "in {json.quote(@layer)}, {@start}..{@end} {@problem.message}"
  }
}

// Fails unless every token and span cuts a passage from the text, and no two tokens of one
// tokenization overlap.
pub fn Document.check(self) fails BadAnnotation {
  for layer, tokens in @tokens {
    var previous_end = 0
    for (start, end) in tokens.sorted() {
      check_passage(@text, layer, start, end)
      if start < previous_end {
        fail BadAnnotation { layer, start, end, problem: :overlaps_token }
      }

      previous_end = end
    }
  }

  for layer, spans in @spans {
    for span in spans { check_passage(@text, layer, span.start, span.end) }
  }
}

fn check_passage(text: Str, layer: Str, start: Int, end: Int) fails BadAnnotation {
  claim succeeds == (text.slice(start, end) is some(passage) and not passage.is_empty())

  problem: Problem = if end <= start {
    :empty
  } else if start < 0 or end > text.size {
    :outside_text
  } else if not text.is_boundary(start) or not text.is_boundary(end) {
    :splits_code_point
  } else {
    return
  }

  fail BadAnnotation { layer, start, end, problem }
}
