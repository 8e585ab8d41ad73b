// Lemmas about the positions of tokens.
part of layers

// Another text changes nothing about the tokens of the earlier ones.
pub proof fn fits_more_texts(tokenization: Tokenization, entries: [Entry], tables: Tables) {
  require entries.size > 0,
    are_end_to_end(entries),
    tokenization.fits(entries[..entries.size - 1], tables)

  spec tokens = tokenization.tokens
  spec earlier = entries[..entries.size - 1]
  claim tokenization.fits(entries, tables)
  claim every item in tokens {
    if item is some(token) { token.end <= entries[entries.size - 1].base }
  }

  prove every at in 0..tokens.size {
    if tokens[at] is some(token) {
      token.end <= entries[entries.size - 1].base
        and text_at(entries, token) == text_at(earlier, token)
    }
  } by {
    if tokens[at] is some(token) and earlier.find_where(entry => entry.has(token)) is some(i) {
      text_at_is_the_passage(earlier, i, token)
    }
  }
}

proof fn one_more_document(tokens: [Range?], first: Int, entries: [Entry], given: [(Int, Int)]) {
  require entries.size > 0,
    first >= 0,
    tokens.size == first + given.size + 1,
    tokens[tokens.size - 1] is none
  require are_in_order(tokens[..first]), are_in_their_texts(tokens[..first], entries)
  require are_unbroken(tokens[..first], entries), are_end_to_end(entries)
  require every item in tokens[..first] {
    if item is some(token) { token.end <= entries[entries.size - 1].base }
  }

  require are_tokens(entries[entries.size - 1].text, given)
  require every j in 0..given.size {
    every i in 0..j { given[i].0 <= given[j].0 }
  }

  require every i in 0..given.size {
    is_at(tokens[first + i], entries[entries.size - 1].base, given[i])
  }

  claim are_in_order(tokens) and are_in_their_texts(tokens, entries)
  claim are_unbroken(tokens, entries)

  texts_are_apart(entries)
}

// Tokens with no none among them are all in one text.
pub proof fn run_is_in_one_text(
  tokenization: Tokenization,
  entries: [Entry],
  tables: Tables,
  run: Range,
  passage: Range,
) {
  require are_end_to_end(entries),
    tokenization.fits(entries, tables),
    is_passage_of(tokenization.tokens, run, passage)
  require every place in run.start..run.end { tokenization.tokens.get(place) is some(some(_)) }
  claim is_in_one_text(entries, passage)

  tokens = tokenization.tokens
  if tokens[run.start] is some(first)
      and entries.find_where(entry => entry.has(first)) is some(at) {
    stays_in_its_text(tokens, entries, at, run.start, run.end - 1)
  }
}

proof fn stays_in_its_text(tokens: [Range?], entries: [Entry], at: Int, first: Int, last: Int) {
  require are_end_to_end(entries), are_in_their_texts(tokens, entries), 0 <= at < entries.size
  require 0 <= first <= last < tokens.size,
    every place in first..=last { tokens[place] is not none }
  require tokens[first] is some(token) and entries[at].has(token)
  decreases last - first
  claim tokens[last] is some(token) and entries[at].has(token)

  if first < last {
    texts_are_apart(entries)
    stays_in_its_text(tokens, entries, at, first + 1, last)
  }
}

// Of the tokens, just the next in the list comes next after one.
pub proof fn next_token_comes_next(
  tokenization: Tokenization,
  entries: [Entry],
  tables: Tables,
  i: Int,
  a: Range,
  j: Int,
  b: Range,
) {
  require are_end_to_end(entries), tokenization.fits(entries, tables)
  require tokenization.tokens.get(i) == some(some(a)), tokenization.tokens.get(j) == some(some(b))
  claim comes_next(entries, tokenization.tokens, a, b) == (j == i + 1)

  texts_are_apart(entries)
}
