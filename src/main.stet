// The command that drives the library in concordance/. It's the only code that touches files.
import cli
import io
import json
import system
import unicode
import ./concordance/documents { Document }
import ./concordance/index { Hit, Index, Line }
import ./concordance/index_file
import ./concordance/queries
import ./concordance/tables { Tables }
import ./concordance/unicode_data

// Searches words and nested annotations, and shows each hit in context.
type Command =
  | index(files: Files, IndexOptions)                    // index documents, given as JSON Lines
  | search(index: cli.File, query: Text, SearchOptions)  // print the concordance for a query

Command is cli.Cli

type Files = List<cli.File> where it.size > 0

data IndexOptions {
  tables: cli.File,  // normalization tables, laid out as UnicodeData.txt
  out: cli.File,     // where to save the index
}

data SearchOptions {
  context: Size?,           // how much to show on each side: 30 characters or 5 tokens by default
  context_in: Text?,        // count the context in this tokenization's tokens, not in characters
  format: Format = :table,  // what to print
}

SearchOptions is cli.Cli { context_in as "--context-in NAME", format as "--format" }

const default_characters = 30
const default_tokens = 5

type Format = table | json | count

// Input that could be read, but is wrong.
data Refusal { message: Text }

fn build_index(files: Files, options: IndexOptions) {
  for input in files + [options.tables] {
    if io.is_same_file(input.path(), options.out.path()) {
      fail Refusal { message: "{options.out.text()}: the index would overwrite an input" }
    }
  }

  check_replaceable(options.out)
  var corpus = Index.new(read_tables(options.tables))
  for file in files { add_documents(edit corpus, file) }
  encoded = index_file.encode(corpus)

  // Indexing can take long enough for another file to have been put there.
  check_replaceable(options.out)
  io.save(options.out.path(), encoded)
}

fn check_replaceable(out: cli.File) {
  stat = io.stat(out.path()) else return
  if stat.kind is not :file or stat.size == 0 { return }
  head = io.open(out.path()).read_exact(0, index_file.signature_size)
  if head is some(bytes) and index_file.is_index(bytes) { return }
  fail Refusal { message: "{out.text()}: this isn't an index file, so it won't be replaced" }
}

fn read_tables(file: cli.File) -> Tables {
  source = as_text(io.read(file.path()), file.text())
  if source.is_blank() {
    fail Refusal {
      message: "{file.text()}: the tables are empty (for no normalization, give just a # comment)",
    }
  }

  unicode_data.parse(source) catch e { fail Refusal { message: "{file.text()}: {e}" } }
}

fn add_documents(edit corpus: Index, file: cli.File) {
  var line_number = 0, has_documents = false
  io.reader(file.path()).each_line(line => {
    line_number += 1
    if line.trim().is_empty() { return }
    place = "{file.text()}: line {line_number}"
    document = json.decode_strict<Document>(line) catch e {
      // The decoder only sees this one line, so its own line number would mislead.
      fail Refusal { message: "{place}: {e.public_message().replace_first("line 1: ", "")}" }
    }

    corpus.add(document) catch e { fail Refusal { message: "{place}: {e}" } }
    has_documents = true
  })

  if not has_documents {
    fail Refusal { message: "{file.text()}: this file has no documents" }
  }
}

fn as_text(take bytes: List<u8>, place: Str) -> Text {
  bytes.into_text() else fail Refusal { message: "{place}: this isn't UTF-8 text" }
}

fn search(file: cli.File, argument: Str, options: SearchOptions) {
  // An argument arrives with its bad bytes escaped, as code points that would simply match nothing.
  source = as_text(system.raw_name_bytes(argument), "query")
  query = queries.parse(source) catch e { fail Refusal { message: "query: {e}" } }
  saved = io.read(file.path())
  corpus = index_file.decode(saved) catch e {
    fail Refusal { message: "{file.text()}: {e.message}" }
  }

  hits = corpus.search(query) catch e { fail Refusal { message: "query: {e}" } }
  if options.context_in is some(given) {
    name = as_text(system.raw_name_bytes(given), "--context-in")
    tokens = corpus.context_in(name) catch e { fail Refusal { message: "--context-in: {e}" } }
    print_hits(hits, options.format, hit => tokens.line(hit, options.context else default_tokens))
  } else {
    print_hits(
      hits,
      options.format,
      hit => corpus.line(hit, options.context else default_characters),
    )
  }
}

fn print_hits(hits: [Hit], format: Format, line_for: fn(Hit) -> Line) {
  io.with_stdout(print => match format {
    :table => print(format_table(hits.map(hit => line_for(hit))))
    :json => for hit in hits { print("{json.encode(line_for(hit))}\n") }
    :count => print("{hits.size}\n")
  })
}

// Lines the hits up, one to a row. Unlike the JSON, this doesn't keep control characters.
fn format_table(lines: [Line]) -> Text {
  rows: List<List<Text>> = lines.map(line => [
    line.document,
    "{line.start}..{line.end}",
    on_one_line(line.before),
    on_one_line("[{line.passage}]{line.after}"),
  ])

  unicode.format_table(rows, [:left, :right, :right, :left])
}

fn on_one_line(text: Str) -> Text { text.split_in(ascii_set("\t\r\n")).join(" ") }

fn run(command: Command) {
  match command {
    :index(files, options) => build_index(files, options)
    :search(file, query, options) => search(file, query, options)
  }
}

fn main() -> u8 {
  command = cli.read<Command>("concord") catch e { return cli.report(e) }
  run(command) catch e {
    return match e {
      Refusal(refusal) => io.report(1, "concord: {system.unquoted_line(refusal.message)}")
      io.Error(error) => io.report(2, "concord: {error}")
    }
  }

  0
}
