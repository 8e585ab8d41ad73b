// The query language. README.md says what each form finds.
//
//   query     = chain { "or" chain }
//   chain     = operand { condition }
//   condition = [ "not" ] ( relation operand | ( "followed" | "preceded" ) "by" sequence )
//   operand   = STRING | sequence | spans | "(" query ")"
//   spans     = "<" name [ name { "|" name } ] ">"
//   sequence  = name "[" item { item } "]"
//   item      = step [ "?" | "{" N [ "," N ] "}" ]
//   step      = "_" | STRING { "|" STRING } | spans | sequence | "(" choice { "or" choice } ")"
//   choice    = step { condition }
//   name      = BARE_WORD | STRING
import json
import scan { Scanner }
import ./relations { Relation }

pub type Query =
  | text(Word)
  | sequence(tokenization: Text, items: Items)
  | spans(layer: Text, labels: List<Text>?)  // With no labels, any span of the layer will do.
  | filtered(Query, List<Condition>)
  | either(List<Query>)

pub data Condition { is_negated: Bool = false, link: Link, other: Query }

// How a passage has to stand to a hit of the other query.
pub type Link = lies(Relation) | followed_by(tokenization: Text) | preceded_by(tokenization: Text)

// From `min` to `max` passages, each of which is a target and meets every condition.
pub data Item { target: Target, conditions: List<Condition> = [], min: Size = 1, max: Size = 1 }
  where min <= max

pub type Target =
  | token(words: List<Word>?)  // With no words, any token will do.
  | hit(Query)

// These two rule out a hit that's empty.
pub type Word = Text where it.size > 0
pub type Items = List<Item> where it.any(item => item.min > 0)

const digits = ascii_set("0123456789")
const keyword_letters = ascii_set_where(c => c is 'a'..='z' | 'A'..='Z' | '0'..='9' | '_')
const name_ends = ascii_set(" \t\r\n\"<>[]()|")

pub fn parse(source: Str) -> Query fails scan.ParseError {
  var input = scan.new(source)
  query = parse_query(edit input) catch TooDeep {} { fail input.error("nested too deeply") }
  if input.skip_to_token() is not none { fail input.error("expected a relation, `or` or the end") }
  query
}

fn parse_query(edit input: Scanner) -> Query {
  max_depth 200  // Parsing and searching both recurse, and have to fit on the stack.

  var choices: List<Query> = [parse_chain(edit input)]
  while input.eat_keyword("or", keyword_letters) { choices.push(parse_chain(edit input)) }
  if choices.size == 1 { choices.remove(0) } else { :either(choices) }
}

fn parse_chain(edit input: Scanner) -> Query {
  operand = parse_operand(edit input)
  conditions = parse_conditions(edit input)
  if conditions.is_empty() { operand } else { :filtered(operand, conditions) }
}

fn parse_conditions(edit input: Scanner) -> List<Condition> {
  max_depth 200  // A condition can hold a sequence that has conditions, with no query between.

  var conditions = List<Condition>()
  loop {
    is_negated = input.eat_keyword("not", keyword_letters)
    link = parse_link(edit input) else {
      if is_negated { fail input.error("expected a relation, such as `within`") }
      return conditions
    }

    conditions.push(Condition { is_negated, link, other: parse_operand(edit input) })
  }
}

fn parse_link(edit input: Scanner) -> Link? {
  if input.eat_keyword("followed", keyword_letters) { return :followed_by(parse_by(edit input)) }
  if input.eat_keyword("preceded", keyword_letters) { return :preceded_by(parse_by(edit input)) }
  :lies(try parse_relation(edit input))
}

// Returns the tokenization of the sequence after `by`, and leaves that sequence to be read.
fn parse_by(edit input: Scanner) -> Text {
  if not input.eat_keyword("by", keyword_letters) { fail input.error("expected `by`") }
  _ = input.skip_to_token()
  tokenization_ahead(input)
    else fail input.error("a tokenization is needed after `by`, as in tokenization[...]")
}

// Returns the tokenization's name if a sequence starts here.
fn tokenization_ahead(take input: Scanner) -> Text? {
  name = parse_name(edit input, "a name") catch _ { return none }
  if input.eat_token("[") { name } else { none }
}

fn parse_relation(edit input: Scanner) -> Relation? {
  if input.eat_keyword("strictly", keyword_letters) {
    if input.eat_keyword("within", keyword_letters) { return :strictly_within }
    if input.eat_keyword("containing", keyword_letters) { return :strictly_containing }
    fail input.error("expected `within` or `containing`")
  }

  for relation in [Relation.within, :containing, :overlapping, :equaling] {
    if input.eat_keyword(relation.name, keyword_letters) { return relation }
  }

  none
}

fn parse_operand(edit input: Scanner) -> Query {
  if input.eat_token("(") {
    query = parse_query(edit input)
    input.expect_token(")")
    return query
  }

  if input.eat_token("<") { return parse_spans(edit input) }

  is_quoted = input.skip_to_token() == '"'
  start = input.offset()
  name = parse_name(edit input, "a query")
  if input.eat_token("[") { return :sequence(name, parse_items(edit input, name)) }
  if not is_quoted {
    fail input.error_at(start, "expected \"text\", <layer> or tokenization[...]")
  }

  :text(Word.of(name) else fail input.error_at(start, "a word can't be empty"))
}

fn parse_spans(edit input: Scanner) -> Query {
  layer = parse_name(edit input, "a layer's name")
  if input.eat_token(">") { return :spans(layer, none) }
  var labels: List<Text> = [parse_name(edit input, "a label or `>`")]
  while input.eat_token("|") { labels.push(parse_name(edit input, "a label")) }
  input.expect_token(">")
  :spans(layer, labels)
}

fn parse_items(edit input: Scanner, tokenization: Str) -> Items {
  start = input.offset()
  var items = List<Item>()
  while not input.eat_token("]") { items.push(parse_item(edit input, tokenization)) }
  Items.of(items) else fail input.error_at(start, "a sequence needs a token that isn't optional")
}

fn parse_item(edit input: Scanner, tokenization: Str) -> Item {
  step = parse_step(edit input, tokenization)
  if input.eat_token("?") { return Item { ..step, min: 0 } }
  if not input.eat_token("\{") { return step }
  min = parse_count(edit input)
  max = if input.eat_token(",") { parse_count(edit input) } else { min }
  if max < min { fail input.error("the smaller count has to come first") }
  input.expect_token("}")
  Item { ..step, min, max }
}

fn parse_step(edit input: Scanner, tokenization: Str) -> Item {
  if input.eat_token("(") { return parse_choices(edit input, tokenization) }
  if input.eat_token("<") { return Item { target: :hit(parse_spans(edit input)) } }
  if is_at_sequence(input) {
    return Item { target: :hit(parse_inner_sequence(edit input)) }
  }

  Item { target: :token(parse_words(edit input)) }
}

fn parse_choices(edit input: Scanner, tokenization: Str) -> Item {
  max_depth 200

  var choices = List<Item>()
  while choices.is_empty() or input.eat_keyword("or", keyword_letters) {
    var choice = parse_step(edit input, tokenization)
    choice.conditions.append(parse_conditions(edit input))
    choices.push(choice)
  }

  input.expect_token(")")
  if choices.size == 1 { return choices.remove(0) }

  var queries = List<Query>()
  for choice in take choices {
    // A word is still one token here, and not free text.
    queries.push(match choice.target {
      :token(_) => :sequence(tokenization, [choice])
      :hit(query) => :filtered(query, choice.conditions)
    })
  }

  Item { target: :hit(:either(queries)) }
}

// A name can hold the punctuation of a count, but `_?w[_]` is two steps.
fn is_at_sequence(take input: Scanner) -> Bool {
  not input.eat_token("_?") and not input.eat_token("_\{") and tokenization_ahead(input) is not none
}

fn parse_inner_sequence(edit input: Scanner) -> Query {
  max_depth 200

  parse_operand(edit input)
}

fn parse_count(edit input: Scanner) -> Size {
  count = input.eat_word(digits)
  if count.is_empty() { fail input.error("expected a count") }
  if count.to_int() is some(number) and Size.of(number) is some(size) { return size }
  fail input.error("the count is too large")
}

fn parse_words(edit input: Scanner) -> List<Word>? {
  if input.eat_token("_") { return none }
  var words = List<Word>()
  while words.is_empty() or input.eat_token("|") {
    if input.skip_to_token() != '"' { fail input.error("expected a word in quotes") }
    start = input.offset()
    word = parse_string(edit input)
    words.push(Word.of(word) else fail input.error_at(start, "a word can't be empty"))
  }

  words
}

fn parse_name(edit input: Scanner, wanted: Str) -> Text {
  if input.skip_to_token() == '"' { return parse_string(edit input) }
  name = input.eat_until_one_of(name_ends)
  if name.is_empty() { fail input.error("expected {wanted}") }
  name
}

// Strings are written as in JSON, so that a mark can be typed as \u0301.
fn parse_string(edit input: Scanner) -> Text {
  start = input.offset()
  input.expect_token("\"")
  while not input.eat("\"") {
    _ = input.eat("\\")
    if input.next() is none {
      fail input.error_at(start, "this string has no closing quote")
    }
  }

  json.decode_strict<Text>(input.text_since(start)) catch _ {
    fail input.error_at(start, "this string has a bad escape or a control character")
  }
}
