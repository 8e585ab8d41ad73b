import ./concordance/documents { Document }
import ./concordance/index { Index }
import ./concordance/queries
import ./concordance/unicode_data

test "the library example in README.md runs as shown" {
  var corpus = Index.new(unicode_data.parse("00E9;;;0;;0065 0301\n0301;;;230;;"))
  tokens = Map<Text, List<(Int, Int)>>.of_pairs([("words", [(0, 2), (3, 8)])])
  corpus.add(Document { name: "menu", text: "un caf\u{e9}", tokens })

  hits = corpus.search(queries.parse(`words["cafe\u0301"]`))
  line = corpus.line(hits[0], 20)
  expect (line.start, line.end, line.before, line.passage) == (3, 8, "un ", "caf\u{e9}")

  words = corpus.context_in("words")
  expect words.line(hits[0], 5).before == "un "
}
