import ./samples

fn texts() -> List<Entry> {
  [Entry { name: "a", text: "a b", base: 0 }, Entry { name: "b", text: "\u{e9}a", base: 3 }]
}

fn sample() -> Tokenization {
  var tokenization = Tokenization.new()
  tokenization.add(texts()[..1], [(2, 3), (0, 1)], samples.tables())
  tokenization.add(texts(), [(0, 2), (2, 3)], samples.tables())
  tokenization
}

fn is_accepted(tokenization: Tokenization) -> Bool {
  tokenization.check(texts(), "a b\u{e9}a", samples.tables())
}

fn range(start: Size, end: Size) -> Range { Range { start, end } }

test "tokens are kept in order, and listed by their normal forms" {
  expect sample().tokens == [range(0, 1), range(2, 3), none, range(3, 5), range(5, 6), none]
  expect sample().numbers_of(["e\u{301}", "a"]) == [0, 3, 4]
  expect is_accepted(sample())
}

type Damage =
  | out_of_order
  | across_documents
  | inside_a_code_point
  | past_the_end
  | documents_joined
  | document_divided
  | unfinished
  | wrong_word
  | unnormalized_word
  | unlisted_token
  | listed_gap
  | listed_past_the_end

test "a tokenization that disagrees with the texts is refused" {
  var damaged = sample()
  match each(Damage.all) {
    :out_of_order => {
      damaged.tokens.swap(0, 1)
      damaged.postings["a"] = [1, 4]
      damaged.postings["b"] = [0]
    }
    :across_documents => damaged = Tokenization {
      tokens: [range(2, 5), none],
      postings: Map.of_pairs([("be\u{301}", [0])]),
    }
    :inside_a_code_point => damaged.tokens[3] = range(3, 4)
    :past_the_end => damaged.tokens[4] = range(5, 7)
    :documents_joined => damaged = Tokenization {
      tokens: [range(0, 1), range(5, 6), none],
      postings: Map.of_pairs([("a", [0, 1])]),
    }
    :document_divided => damaged = Tokenization {
      tokens: [range(0, 1), none, range(2, 3), none],
      postings: Map.of_pairs([("a", [0]), ("b", [2])]),
    }
    :unfinished => _ = damaged.tokens.pop()
    :wrong_word => damaged.postings["a"].push(1)
    :unnormalized_word => damaged.postings["\u{e9}"] = [3]
    :unlisted_token => damaged.postings["a"] = [0]
    :listed_gap => damaged.postings["a"].push(2)
    :listed_past_the_end => damaged.postings["a"].push(6)
  }

  expect not is_accepted(damaged)
}
