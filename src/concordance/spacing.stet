// Which passages come next after which, in one tokenization.
part nearest_tokens

import ./entries { Entry, are_end_to_end, is_in_one_text, texts_are_apart }
import ./ranges { Range, RangeSet, mirror_all }
import ./relations { Filter, has_offset, holds }
import ./sequences { are_in_order }

// Whether `b` comes next after `a`: they're in one text, in that order, and no byte between them is
// in a token.
pub spec fn comes_next(entries: [Entry], tokens: [Range?], a: Range, b: Range) -> Bool {
  a.end <= b.start
    and (any entry in entries {
      entry.base < a.end and b.start < entry.base + entry.text.size
    })
    and (a.end == b.start or every item in tokens {
      if item is some(token) { token.end <= a.end or b.start <= token.start }
    })
}

// That means what README.md says, in terms of the bytes between two passages of one text.
pub proof fn coming_next_follows_bytes(entries: [Entry], tokens: [Range?], a: Range, b: Range) {
  require any entry in entries { entry.has(a) and entry.has(b) }
  claim comes_next(entries, tokens, a, b)
    == (a.end <= b.start and every at in a.end..b.start {
      not any item in tokens { item is some(token) and has_offset(token, at) }
    })

  prove every item in tokens {
    if item is some(token) and a.end < token.end { has_offset(token, max(a.end, token.start)) }
  }
}

// Whether the passage is in a text that has a token.
pub spec fn is_among_tokens(entries: [Entry], tokens: [Range?], passage: Range) -> Bool {
  any entry in entries {
    lies_in(passage, entry) and any item in tokens { item is some(token) and lies_in(token, entry) }
  }
}

pub proof fn parts_are_among_tokens(entries: [Entry], tokens: [Range?], whole: Range, part: Range) {
  require are_end_to_end(entries), is_in_one_text(entries, whole), holds(part, :within, whole)
  claim is_among_tokens(entries, tokens, part) == is_among_tokens(entries, tokens, whole)

  texts_are_apart(entries)
}

spec fn lies_in(range: Range, entry: Entry) -> Bool {
  entry.base <= range.start and range.end <= entry.base + entry.text.size
}

// Where the tokens and the texts are, laid out for binary search.
pub type Spacing { pub readonly tokens: List<Range>, texts: List<Range> }
  claim are_apart(@tokens) and are_apart(@texts)
  claim every token in @tokens {
    any text in @texts { holds(token, :within, text) }
  }

spec fn are_apart(ranges: [Range]) -> Bool {
  every j in 0..ranges.size {
    every i in 0..j { ranges[i].end <= ranges[j].start }
  }
}

// Whether what starts at `start` comes next after what ends at `end`.
pub spec fn Spacing.leads(self, end: Int, start: Int) -> Bool {
  end <= start
    and (any text in @texts { text.start < end and start < text.end })
    and (end == start or every token in @tokens { token.end <= end or start <= token.start })
}

pub spec fn Spacing.has_tokens_around(self, a: Range) -> Bool {
  any text in @texts {
    holds(a, :within, text) and any token in @tokens { holds(token, :within, text) }
  }
}

// Whether the tokens at these two places are in one text.
pub spec fn Spacing.share_a_text(self, first: Int, last: Int) -> Bool {
  0 <= first <= last < @tokens.size and any text in @texts {
    holds(@tokens[first], :within, text) and holds(@tokens[last], :within, text)
  }
}

pub fn Spacing.new(entries: [Entry], tokens: [Range?]) -> Spacing {
  proved require are_end_to_end(entries) and are_in_order(tokens)
  proved require every item in tokens {
    if item is some(token) { is_in_one_text(entries, token) }
  }

  claim every a: Range, b: Range {
    result.leads(a.end, b.start) == comes_next(entries, tokens, a, b)
  }

  claim every token: Range { result.tokens.has(token) == tokens.has(token) }
  claim every a: Range {
    result.has_tokens_around(a) == is_among_tokens(entries, tokens, a)
  }

  proof texts_are_apart(entries)
  texts = entries.filter_map(entry => if entry.text.is_empty() {
    none
  } else {
    some(Range { start: entry.base, end: entry.base + entry.text.size })
  })

  Spacing { tokens: tokens.filter_map(token => token), texts }
}

pub fn Spacing.mirrored(self) -> Spacing {
  claim every a: Range, b: Range {
    result.leads(b.mirrored().end, a.mirrored().start) == @leads(a.end, b.start)
  }

  claim every token: Range { result.tokens.has(token.mirrored()) == @tokens.has(token) }

  Spacing { tokens: mirror_all(@tokens), texts: mirror_all(@texts) }
}

// Returns where the text ends that has the token at this place.
pub fn Spacing.end_of_text(self, first: Size) -> Size {
  require first < @tokens.size
  claim every last in first..@tokens.size {
    @share_a_text(first, last) == (@tokens[last].end <= result)
  }

  @texts[@texts.partition_point(text => text.end < @tokens[first].end)].end
}

// Returns the bytes that a passage can begin with, to come next after one that ends at `end`.
pub fn Spacing.after(self, end: Size) -> Range? {
  claim every start: Int {
    @leads(end, start) == (result is some(bytes) and bytes.start <= start < bytes.end)
  }

  text = try @texts.get(@texts.partition_point(each_text => each_text.end <= end))
  if text.start >= end { return none }
  token = @tokens.get(@tokens.partition_point(each_token => each_token.end <= end))
    else return Range { start: end, end: text.end }

  Range { start: end, end: min(max(token.start, end) + 1, text.end) }
}

// Returns the bytes that a passage can finish with, for one that starts at `start` to come next.
fn Spacing.before(self, start: Size) -> Range? {
  claim every end: Int {
    @leads(end, start) == (result is some(bytes) and bytes.start < end <= bytes.end)
  }

  text = try @texts.get(@texts.partition_point(each_text => each_text.start < start) - 1)
  if text.end <= start { return none }
  token = @tokens.get(@tokens.partition_point(each_token => each_token.start < start) - 1)
    else return Range { start: text.start, end: start }

  Range { start: max(min(token.end, start) - 1, text.start), end: start }
}

// Accepts what's in a text that has a token.
pub fn Spacing.among_tokens(self) -> Filter {
  claim every a: Range { result.admits(a) == @has_tokens_around(a) }

  Filter.new(:within, false, RangeSet.of(@texts.filter(text => @has_token_in(text))))
}

fn Spacing.has_token_in(self, text: Range) -> Bool {
  claim result == any token in @tokens { holds(token, :within, text) }

  @tokens.get(@tokens.partition_point(each_token => each_token.start < text.start)) is some(token)
    and token.end <= text.end
}

pub fn Spacing.followed_by(self, is_negated: Bool, others: RangeSet) -> Filter {
  claim every a: Range {
    result.admits(a) == (is_negated != any b in others.ranges { @leads(a.end, b.start) })
  }

  lasts = others.ranges.filter_map(b => @before(b.start))
  prove every a: Range {
    (any bytes in lasts { holds(a, :ending_in, bytes) })
      == any b in others.ranges { @leads(a.end, b.start) }
  }

  Filter.new(:ending_in, is_negated, RangeSet.of(lasts))
}

pub fn Spacing.preceded_by(self, is_negated: Bool, others: RangeSet) -> Filter {
  claim every a: Range {
    result.admits(a) == (is_negated != any b in others.ranges { @leads(b.end, a.start) })
  }

  firsts = others.ranges.filter_map(b => @after(b.end))
  prove every a: Range {
    (any bytes in firsts { holds(a, :starting_in, bytes) })
      == any b in others.ranges { @leads(b.end, a.start) }
  }

  Filter.new(:starting_in, is_negated, RangeSet.of(firsts))
}

// Going from token to token leads through one text, in order.
pub proof fn next_token(spacing: Spacing, first: Int, last: Int, next: Int) {
  require spacing.share_a_text(first, last), 0 <= next < spacing.tokens.size
  claim spacing.leads(spacing.tokens[last].end, spacing.tokens[next].start)
    == (next == last + 1 and spacing.share_a_text(first, next))
}

pub proof fn tokens_between(spacing: Spacing, first: Int, middle: Int, last: Int) {
  require 0 <= first <= middle <= last < spacing.tokens.size
  claim spacing.share_a_text(first, first)
  claim spacing.share_a_text(first, last)
    == (spacing.share_a_text(first, middle) and spacing.share_a_text(middle, last))
}
