fn layer(name: Str) -> Query { :spans(name, none) }

test "text, spans and sequences are parsed" {
  expect parse(`"a \"b\" e\u0301\\"`) == :text("a \"b\" e\u{301}\\")
  expect parse(`<phrase NP-SBJ | "" | PRP$>`) == :spans("phrase", ["NP-SBJ", "", "PRP$"])
  expect parse(`<"my layer">`) == layer("my layer")
  expect parse(`"my words" ["a"|"b" _? "c"{2} _{0, 3}]`) == :sequence("my words", [
    Item { target: :token(["a", "b"]) },
    Item { target: :token(none), min: 0 },
    Item { target: :token(["c"]), min: 2, max: 2 },
    Item { target: :token(none), min: 0, max: 3 },
  ])
}

test "conditions all apply to the first operand, and bind tighter than `or`" {
  expect parse("<a> within <b> not strictly containing <c> or <d>") == :either([
    :filtered(layer("a"), [
      Condition { link: :lies(:within), other: layer("b") },
      Condition { is_negated: true, link: :lies(:strictly_containing), other: layer("c") },
    ]),
    layer("d"),
  ])
}

test "parentheses group a query, or put conditions on one token" {
  condition = Condition { link: :lies(:equaling), other: :either([layer("b"), layer("c")]) }
  expect parse("w[(_ equaling (<b> or <c>))?  _]") == :sequence("w", [
    Item { target: :token(none), conditions: [condition], min: 0 },
    Item { target: :token(none) },
  ])
}

test "a step may be a span or a sequence" {
  inner = Target.hit(:sequence("v", [Item { target: :token(["a"]) }]))
  expect parse(`w[<p>? v["a"]{2} "v" ["a"]]`) == :sequence("w", [
    Item { target: :hit(layer("p")), min: 0 },
    Item { target: inner, min: 2, max: 2 },
    Item { target: inner },
  ])
}

test "a word among choices is a token of the nearest sequence, but text after a relation" {
  in_text = Condition { link: :lies(:within), other: :text("b") }
  choices = Query.either([
    :sequence("v", [Item { target: :token(["a"]) }]),
    :filtered(layer("p"), [in_text]),
  ])

  expect parse(`w[v[("a" or <p> within "b")]]`)
    == :sequence("w", [Item { target: :hit(:sequence("v", [Item { target: :hit(choices) }])) }])
}

test "parentheses may nest in a step, and their conditions add up" {
  expect parse(`w[((("a") within <p>) followed by w[_]){2}]`)
    == parse(`w[("a" within <p> followed by w[_]){2}]`)
}

test "an underscore is any token, unless it starts the name of a tokenization" {
  (tight, loose) = each(
    (`w[__"a"_<p>]`, `w[_ _ "a" _ <p>]`),
    ("w[_?v[_]_\{2}v[_]]", "w[_? v[_] _\{2} v[_]]"),
    ("w[_v[_]]", `w["_v"[_]]`),
  )

  expect parse(tight) == parse(loose)
}

test "what comes next is asked in the tokenization of the sequence after `by`" {
  any_token: Items = [Item { target: :token(none) }]
  expect parse(`<a> followed by v[_] not preceded by "w"[_]`) == :filtered(layer("a"), [
    Condition { link: :followed_by("v"), other: :sequence("v", any_token) },
    Condition { is_negated: true, link: :preceded_by("w"), other: :sequence("w", any_token) },
  ])
}

test "only a sequence may follow `by`" {
  other = each("<b>", `"b"`, "(w[_])", "w", "_", "", `""`, `"b`, "[_]")
  expect parse("<a> {each("followed", "not preceded")} by {other}") fails scan.ParseError {
    message: "a tokenization is needed after `by`, as in tokenization[...]",
    ..,
  }
}

test "a wrong query is refused, with the place and the reason" {
  (source, column, message) = each(
    ("", 1, "expected a query"),
    ("cat", 1, `expected "text", <layer> or tokenization[...]`),
    (`""`, 1, "a word can't be empty"),
    (`"cat\"`, 1, "this string has no closing quote"),
    (`"\q"`, 1, "this string has a bad escape or a control character"),
    (`"caf\ud800"`, 1, "this string has a bad escape or a control character"),
    ("<a> <b>", 5, "expected a relation, `or` or the end"),
    ("<a> not <b>", 9, "expected a relation, such as `within`"),
    ("<a> strictly overlapping <b>", 14, "expected `within` or `containing`"),
    ("<a> followed w[_]", 14, "expected `by`"),
    ("w[cat]", 3, "expected a word in quotes"),
    ("w[_", 4, "expected a word in quotes"),
    ("w[(_? or _)]", 5, "expected `)`"),
    ("w[(_ or <p>\{2})]", 12, "expected `)`"),
    ("w[(_ _)]", 6, "expected `)`"),
    ("w[(_ or)]", 8, "expected a word in quotes"),
    ("w[_ or _]", 5, "expected a word in quotes"),
    ("w[]", 3, "a sequence needs a token that isn't optional"),
    ("w[_?]", 3, "a sequence needs a token that isn't optional"),
    ("w[_\{2,1}]", 8, "the smaller count has to come first"),
    ("w[_\{1,}]", 7, "expected a count"),
    ("w[_\{99999999999999999999}]", 25, "the count is too large"),
  )

  query = parse(source) catch e {
    expect (e.column, e.message) == (column, message)
    return
  }

  panic("accepted as {query}")
}

test "a query that nests too deeply is refused" {
  (start, opening) =
    each(("", "("), ("", "w[(_ within "), ("", "w["), ("w[", "("), ("", "w[(_ or "))
  expect parse(start + opening.repeat(100_000)) fails scan.ParseError {
    message: "nested too deeply",
    ..,
  }
}

test "a damaged query is parsed or refused, and never panics" (position: u8, insertion: Text) {
  source = `w["a"|"b"? (_ not within <p N|V>){1,2}] strictly containing ("\u00e9" or <s>)`
    + ` preceded by w[<p> ("a" or v[_] not followed by "w"[_])]`
  at = Int(position) % source.size
  _ = parse(source[..at] + insertion + each(source[at + 1..], "")) catch _ { return }
}
