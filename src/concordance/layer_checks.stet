// Tests whether a layer that was read from a file agrees with the texts.
part of layers

// The text is all the entries' texts, joined.
pub fn Tokenization.check(self, entries: [Entry], text: Str, tables: Tables) -> Bool {
  proved require are_end_to_end(entries) and text == joined(entries)
  claim result == @fits(entries, tables)

  check_positions(@tokens, entries) and @check_words(entries, text, tables) and @check_listed()
}

fn check_positions(tokens: [Range?], entries: [Entry]) -> Bool {
  proved require are_end_to_end(entries)
  claim result
    == (are_in_order(tokens)
      and are_in_their_texts(tokens, entries)
      and are_unbroken(tokens, entries))

  var document: Size? = none, previous_end = 0
  for at, item in tokens {
    invariant are_in_order(tokens[..at])
    invariant every i in 0..at {
      if tokens[i] is some(earlier) { earlier.end <= previous_end }
    }

    invariant previous_end == 0
      or any i in 0..at { tokens[i] is some(earlier) and earlier.end == previous_end }
    invariant every i in 0..at - 1 { is_in_its_text(tokens, entries, i) }
    invariant every i in 1..at {
      tokens[i - 1] is not none or opens_its_text(tokens, entries, i)
    }

    invariant match document {
      some(d) =>
        d < entries.size and at > 0 and tokens[at - 1] is some(earlier) and entries[d].has(earlier)
      none => at == 0 or tokens[at - 1] is none
    }

    token = item else {
      document = none
      continue
    }

    proof texts_are_apart(entries)

    position = document else find_document(entries, token) else return false
    if token.start < previous_end or not entries[position].has_passage(token) { return false }
    if document is none and entries[position].base < previous_end { return false }
    (document, previous_end) = (position, token.end)
  }

  document is none
}

fn Tokenization.check_words(self, entries: [Entry], text: Str, tables: Tables) -> Bool {
  proved require are_end_to_end(entries)
    and text == joined(entries)
    and are_in_their_texts(@tokens, entries)
  claim result == every word, places in @postings {
    every place in places { @has_word(entries, tables, place, word) }
  }

  parallel
    .filled_by(
      @postings.size,
      at => @check_word(entries, text, tables, @postings.key_at(at), @postings.value_at(at)),
    )
    .all(is_right => is_right)
}

fn Tokenization.check_word(
  self,
  entries: [Entry],
  text: Str,
  tables: Tables,
  word: Str,
  places: [Size],
) -> Bool {
  proved require are_end_to_end(entries)
    and text == joined(entries)
    and are_in_their_texts(@tokens, entries)
  claim result == every place in places { @has_word(entries, tables, place, word) }

  // A word is nearly always spelled as it was the last time, which needn't be normalized again.
  var known: Str = ""
  for place in places {
    invariant known.is_empty() or tables.normal_form(known) == word

    some(some(token)) = @tokens.get(place) else return false

    spelling = text[token.start..token.end]
    if spelling != known and tables.normalize(spelling) != word { return false }
    known = spelling
  }

  true
}

fn Tokenization.check_listed(self) -> Bool {
  proved require every _, places in @postings {
    every place in places { place < @tokens.size }
  }

  claim result == every place in 0..@tokens.size { @tokens[place] is none or @is_listed(place) }

  var is_covered = @tokens.map(token => token is none)
  for _, places in @postings {
    invariant is_covered.size == @tokens.size and every i in 0..@tokens.size {
      is_covered[i]
        == (@tokens[i] is none
          or any done, listed in @postings { not _rest.has(done) and listed.has(i) })
    }

    spec before = is_covered
    for at, place in places {
      invariant is_covered.size == before.size
        and every i in 0..before.size { is_covered[i] == (before[i] or places[..at].has(i)) }

      is_covered[place] = true
    }
  }

  not is_covered.has(false)
}

pub fn SpanLayer.check(self, entries: [Entry]) -> Bool {
  proved require are_end_to_end(entries)
  claim result == @fits(entries)

  @by_label.all((_, spans) => spans.all(span => find_document(entries, span) is not none))
}
