// Compares the index with a full scan, which tries every passage of every document against the
// definitions in README.md. The scan normalizes with a Reference, and uses no index code.
import random { Rng }
import unicode
import ./documents { Document, Span }
import ./index { Hit, Index, Line }
import ./index_file
import ./queries { Condition, Item, Link, Query }
import ./reference { Reference }
import ./relations { Relation }
import ./samples { Letter, pick }

type Passage = (Int, Int)

fn scan(rules: Reference, document: Document, query: Query) -> List<Passage> {
  text = document.text
  cuts = rules.cuts(text)
  match query {
    :text(wanted) => every_passage(text).filter(((start, end)) => {
      cuts.has(start) and cuts.has(end) and is_among(rules, text[start..end], [wanted])
    })
    :sequence(name, items) =>
      scan_sequence(rules, document, document.tokens.get(name) else [], items)
    :spans(name, labels) => {
      spans = (document.spans.get(name) else []).filter(span => is_among(rules, span.label, labels))
      every_passage(text).filter(passage => spans.any(span => (span.start, span.end) == passage))
    }
    :filtered(subject, conditions) =>
      meeting(rules, document, scan(rules, document, subject), conditions)
    :either(choices) => {
      found = choices.flat_map(choice => scan(rules, document, choice))
      every_passage(text).filter(passage => found.has(passage))
    }
  }
}

fn every_passage(text: Str) -> List<Passage> {
  var passages = List<Passage>()
  for start in 0..text.size {
    for end in start + 1..=text.size { passages.push((start, end)) }
  }

  passages
}

fn is_among(rules: Reference, text: Str, words: [Text]?) -> Bool {
  (words else return true).any(word => rules.normalize(word) == rules.normalize(text))
}

// Keeps the passages that the items can take between them, where none is having taken nothing.
fn scan_sequence(
  rules: Reference,
  document: Document,
  tokens: [Passage],
  items: [Item],
) -> List<Passage> {
  if tokens.is_empty() { return [] }
  var taken: List<Passage?> = [none]
  for item in items {
    targets = match item.target {
      :token(words) =>
        tokens.filter(((start, end)) => is_among(rules, document.text[start..end], words))
      :hit(query) => scan(rules, document, query)
    }

    hits = meeting(rules, document, targets, item.conditions)
    var repeated = taken
    taken = []
    for count in 0..=item.max {
      if count >= item.min { taken.extend(repeated) }
      repeated = with_one_more(tokens, repeated, hits)
    }
  }

  every_passage(document.text).filter(passage => taken.has(passage))
}

fn with_one_more(tokens: [Passage], taken: [Passage?], hits: [Passage]) -> List<Passage?> {
  var longer = List<Passage?>()
  for earlier in taken {
    for hit in hits {
      if earlier is some(a) and not comes_next(tokens, a, hit) { continue }
      longer.push_unique(((earlier else hit).0, hit.1))
    }
  }

  longer
}

fn meeting(
  rules: Reference,
  document: Document,
  passages: [Passage],
  conditions: [Condition],
) -> List<Passage> {
  condition = conditions.first() else return passages
  others = scan(rules, document, condition.other)
  kept = passages.filter(a => {
    others.any(b => are_linked(document, a, condition.link, b)) != condition.is_negated
  })

  meeting(rules, document, kept, conditions[1..])
}

fn are_linked(document: Document, a: Passage, link: Link, b: Passage) -> Bool {
  match link {
    :lies(relation) => relates(a, relation, b)
    :followed_by(name) => comes_next(document.tokens.get(name) else [], a, b)
    :preceded_by(name) => comes_next(document.tokens.get(name) else [], b, a)
  }
}

// Looks at each byte between the passages.
fn comes_next(tokens: [Passage], a: Passage, b: Passage) -> Bool {
  for at in a.1..b.0 {
    if tokens.any(((start, end)) => start <= at < end) { return false }
  }

  a.1 <= b.0
}

// Counts the bytes that the passages share, where the index compares their ends.
fn relates(a: Passage, relation: Relation, b: Passage) -> Bool {
  var common = 0
  for at in a.0..a.1 {
    if b.0 <= at < b.1 { common += 1 }
  }

  (is_all_of_a, is_all_of_b) = (common == a.1 - a.0, common == b.1 - b.0)
  match relation {
    :within => is_all_of_a
    :strictly_within => is_all_of_a and not is_all_of_b
    :containing => is_all_of_b
    :strictly_containing => is_all_of_b and not is_all_of_a
    :overlapping => common > 0
    :equaling => is_all_of_a and is_all_of_b
    :starting_in => relates((a.0, a.0 + 1), :within, b)
    :ending_in => relates((a.1 - 1, a.1), :within, b)
  }
}

// Random corpora and queries. Words are drawn from the corpus, so that many queries have hits.

const layer_names: List<Text> = ["a", "b"]
const sample_labels: List<Text> = ["", "N", "\u{e9}", "e\u{301}"]

fn random_document(edit rng: Rng, name: Str, has_every_layer: Bool) -> Document {
  letters = List.filled_by(rng.below(14), _ => pick(edit rng, Letter.all))
  cuts = List.filled_by(letters.size + 1, count => samples.spell(letters[..count]).size)
  var document = Document { name, text: samples.spell(letters) }
  for layer in layer_names {
    if has_every_layer or rng.chance(0.8) { document.tokens[layer] = random_tokens(edit rng, cuts) }
    if has_every_layer or rng.chance(0.8) { document.spans[layer] = random_spans(edit rng, cuts) }
  }

  document
}

// Tokens may leave gaps, and may part a mark from its letter.
fn random_tokens(edit rng: Rng, cuts: [Int]) -> List<Passage> {
  var tokens = List<Passage>(), at = 0
  while at < cuts.size - 1 {
    next = min(at + pick(edit rng, [1, 1, 1, 2, 3]), cuts.size - 1)
    if rng.chance(0.85) { tokens.push((cuts[at], cuts[next])) }
    at = next
  }

  rng.shuffle(edit tokens)
  tokens
}

fn random_spans(edit rng: Rng, cuts: [Int]) -> List<Span> {
  List.filled_by(rng.below(cuts.size), _ => {
    ends = rng.sample(cuts, 2).sorted()
    Span { start: ends[0], end: ends[1], label: pick(edit rng, sample_labels) }
  })
}

fn random_word(edit rng: Rng, rules: Reference, corpus: [Document]) -> Text {
  chars = pick(edit rng, corpus).text.char_list()
  if chars.is_empty() { return "e" }
  word = chars[rng.below(chars.size)..].first_items(pick(edit rng, [1, 1, 1, 2, 3]))
    .map(c => "{c}")
    .join("")
  pick(edit rng, [
    if rules is :standard { unicode.nfc(word) } else { word },
    rules.normalize(word),
    word,
  ])
}

fn random_query(edit rng: Rng, rules: Reference, corpus: [Document], depth: Int) -> Query {
  layer = pick(edit rng, layer_names)
  match rng.below(if depth == 0 { 4 } else { 7 }) {
    0 => :text(random_word(edit rng, rules, corpus))
    1 => :spans(
      layer,
      if rng.chance(0.5) { none } else { rng.sample(sample_labels, rng.between(1, 2)) },
    )
    2 | 3 => :sequence(layer, random_items(edit rng, rules, corpus, depth))
    4 => :either(List.filled_by(2, _ => random_query(edit rng, rules, corpus, depth - 1)))
    else => :filtered(
      random_query(edit rng, rules, corpus, depth - 1),
      random_conditions(edit rng, rules, corpus, depth),
    )
  }
}

fn random_items(edit rng: Rng, rules: Reference, corpus: [Document], depth: Int) -> List<Item> {
  var items = List.filled_by(rng.below(3), _ => random_item(edit rng, rules, corpus, depth, 0))
  required = random_item(edit rng, rules, corpus, depth, 1)
  items.insert(rng.below(items.size + 1), required)
  items
}

fn random_item(
  edit rng: Rng,
  rules: Reference,
  corpus: [Document],
  depth: Int,
  least: Int,
) -> Item {
  words: List<queries.Word> =
    List.filled_by(rng.between(1, 4), _ => random_word(edit rng, rules, corpus))
  min = least + pick(edit rng, [0, 0, 0, 1])
  Item {
    target: match rng.below(10) {
      0 | 1 => :hit(:spans(pick(edit rng, layer_names), none))
      2 | 3 if depth > 0 => :hit(random_query(edit rng, rules, corpus, depth - 1))
      else => :token(if rng.chance(0.4) { none } else { words })
    },
    conditions: if depth > 0 and rng.chance(0.3) {
      random_conditions(edit rng, rules, corpus, depth)
    } else {
      []
    },
    min,
    max: min + if rng.chance(0.15) { 20 } else { rng.below(3) },  // A wide gap changes the plan.
  }
}

fn random_conditions(
  edit rng: Rng,
  rules: Reference,
  corpus: [Document],
  depth: Int,
) -> List<Condition> {
  List.filled_by(pick(edit rng, [1, 1, 2]), _ => {
    is_negated = rng.chance(0.3)
    if rng.chance(0.7) {
      link = Link.lies(pick(edit rng, Relation.all))
      return Condition { is_negated, link, other: random_query(edit rng, rules, corpus, depth - 1) }
    }

    layer = pick(edit rng, layer_names)
    Condition {
      is_negated,
      link: if rng.chance(0.5) { :followed_by(layer) } else { :preceded_by(layer) },
      other: :sequence(layer, random_items(edit rng, rules, corpus, depth - 1)),
    }
  })
}

// Expects the line to reach `context` cuts to each side of the hit, or else the document's ends.
fn check_line(rules: Reference, built: Index, corpus: [Document], hit: Hit, context: Size) {
  document = corpus[hit.document]
  cuts = rules.cuts(document.text)
  first = cuts.filter(cut => cut < hit.start).last_items(context).first() else hit.start
  last = cuts.filter(cut => cut > hit.end).first_items(context).last() else hit.end
  expect built.line(hit, context) == line_between(document, hit, first, last)
}

// Expects the line to reach just past the nearest `count` tokens on each side, to the next cut.
fn check_line_in_tokens(
  rules: Reference,
  built: Index,
  document: Document,
  hit: Hit,
  name: Text,
  count: Size,
) {
  cuts = rules.cuts(document.text)
  tokens = (document.tokens.get(name) else []).sorted()
  var first = hit.start, last = hit.end
  for (start, _) in tokens.filter(token => token.0 < hit.start).last_items(count) {
    while first > start or not cuts.has(first) { first -= 1 }
  }

  for (_, end) in tokens.filter(token => token.1 > hit.end).first_items(count) {
    while last < end or not cuts.has(last) { last += 1 }
  }

  context = built.context_in(name)
  expect context.line(hit, count) == line_between(document, hit, first, last)
}

fn line_between(document: Document, hit: Hit, first: Int, last: Int) -> Line {
  Line {
    document: document.name,
    start: hit.start,
    end: hit.end,
    before: document.text[first..hit.start],
    passage: document.text[hit.start..hit.end],
    after: document.text[hit.end..last],
  }
}

// Tries 30 queries on a random corpus, and returns how many of them had hits.
fn compare_with_scan(seed: u64, has_made_up_tables: Bool) -> Int {
  var rng = random.new(seed), answered = 0
  rules = if has_made_up_tables { reference.made_up(edit rng) } else { Reference.standard }
  var built = Index.new(rules.tables())
  corpus = List.filled_by(rng.between(1, 4), at => random_document(edit rng, "{at}", at == 0))
  for document in corpus { built.add(document) }
  expect index_file.decode(index_file.encode(built)) == built
  for _ in 0..30 {
    query = random_query(edit rng, rules, corpus, 2)
    var expected = List<Hit>()
    for at, document in corpus {
      for (start, end) in scan(rules, document, query) {
        expected.push(Hit { document: at, start, end })
      }
    }

    expect built.search(query) == expected
    if rng.choice(expected) is some(hit) {
      count = rng.below(5)
      check_line(rules, built, corpus, hit, count)
      for name in layer_names {
        check_line_in_tokens(rules, built, corpus[hit.document], hit, name, count)
      }
    }

    if not expected.is_empty() { answered += 1 }
  }

  answered
}

test "an indexed search finds just what a full scan does" (seed: u64) {
  _ = compare_with_scan(seed, false)
}

test "an indexed search finds just what a full scan does, with made-up tables" (seed: u64) {
  _ = compare_with_scan(seed, true)
}

test "most random queries have hits, so the comparison isn't of empty lists" {
  has_made_up_tables = each(false, true)
  expect List.filled_by(40, seed => compare_with_scan(u64(seed), has_made_up_tables)).sum()
    > 40 * 30 / 2
}
