// Finds the tokens that are nearest to each side of a hit, for token_context.stet.
part of spacing

// Whether the token is in the text and starts before `start`, and fewer than `count` are nearer.
pub spec fn Spacing.is_near_before(
  self,
  token: Range,
  start: Int,
  entry: Entry,
  count: Int,
) -> Bool {
  lies_in(token, entry)
    and token.start < start
    and @tokens.count(other => token.start < other.start < start) < count
}

// The same for one that ends after `end`.
pub spec fn Spacing.is_near_after(self, token: Range, end: Int, entry: Entry, count: Int) -> Bool {
  lies_in(token, entry)
    and token.end > end
    and @tokens.count(other => end < other.end < token.end) < count
}

// The offset is in the text, and no token crosses either end of that.
pub spec fn Spacing.is_place_in(self, entry: Entry, at: Int) -> Bool {
  end = entry.base + entry.text.size
  entry.base <= at <= end and every token in @tokens {
    lies_in(token, entry) or token.end <= entry.base or end <= token.start
  }
}

// Of the text's tokens that start before `start`, returns the farthest of the nearest `count`.
pub fn Spacing.farthest_before(self, start: Size, entry: Entry, count: Size) -> Range? {
  proved require @is_place_in(entry, start)
  claim if result is some(farthest) {
    @tokens.has(farthest) and @is_near_before(farthest, start, entry, count)
  }

  claim every token in @tokens {
    if @is_near_before(token, start, entry, count) {
      result is some(farthest) and farthest.start <= token.start
    }
  }

  first = @tokens.partition_point(token => token.start < entry.base)
  past = @tokens.partition_point(token => token.start < start)
  @tokens[first..past].last_items(count).first()
}

// Of the text's tokens that end after `end`, returns the farthest of the nearest `count`.
pub fn Spacing.farthest_after(self, end: Size, entry: Entry, count: Size) -> Range? {
  proved require @is_place_in(entry, end)
  claim if result is some(farthest) {
    @tokens.has(farthest) and @is_near_after(farthest, end, entry, count)
  }

  claim every token in @tokens {
    if @is_near_after(token, end, entry, count) {
      result is some(farthest) and token.end <= farthest.end
    }
  }

  first = @tokens.partition_point(token => token.end <= end)
  past = @tokens.partition_point(token => token.end <= entry.base + entry.text.size)
  @tokens[first..past].first_items(count).last()
}
