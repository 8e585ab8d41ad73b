// These tests run the real main on a simulated machine.
import crc
import server/scenarios {
  CommandResult, check_all_or_nothing, check_concurrent, read_file, read_file_bytes, run_command,
  write_file,
}
import ./concordance/samples

const sample_corpus: Str = embed "../examples/corpus.jsonl"
const index_sample = "index corpus --tables tables --out saved"
const index_other = "index other --tables tables --out saved"

// Starts with the sample corpus already indexed in `saved`.
fn with_index(scene: fn()) {
  scenarios.run(main, autostart: false, () => {
    write_file("corpus", sample_corpus)
    write_file("other", `{"name":"other","text":"caf\u00e9\u001b"}`)
    write_file("tables", samples.table_source)
    expect run_command(index_sample) == CommandResult {}
    scene()
  })
}

fn refused(message: Str) -> CommandResult {
  CommandResult { exit_code: 1, stderr: "concord: {message}\n" }
}

test "hits are lined up in a table" with scenarios {
  with_index(() => {
    expect run_command(`search saved 'fine["cafe\u0301"] or "The cafe"' --context 3`).stdout
      == "news    19..24  ed   [caf\u{e9}] do\n"
        + "letter  12..18   a   [cafe\u{301}] in\n"
        + "letter  31..39  e\u{302}\u{301}.   [The cafe]ter\n"
  })
}

test "JSON keeps the original text exactly" with scenarios {
  with_index(() => {
    expect run_command(`search saved '"Hu\u1ebf"' --format json --context 2`).stdout
      == "\{\"document\":\"letter\",\"start\":22,\"end\":29,"
        + "\"before\":\"n \",\"passage\":\"Hue\u{302}\u{301}\",\"after\":\".\\n\"}\n"
  })
}

test "a table can't send a control character to the terminal" with scenarios {
  with_index(() => {
    expect run_command(index_other) == CommandResult {}
    expect run_command(`search saved '"c"'`).stdout == "other  0..1    [c]af\u{e9}\u{fffd}\n"
  })
}

test "hits can be counted, and finding none isn't an error" with scenarios {
  with_index(() => {
    expect run_command("search saved '<name>' --format count") == CommandResult { stdout: "3\n" }
    expect run_command("search saved '<name TIME>'") == CommandResult {}
  })
}

test "a wrong query or index file is refused" with scenarios {
  with_index(() => {
    expect run_command("search saved 'fine['")
      == refused("query: expected a word in quotes, on line 1, column 6")
    expect run_command("search saved '<x>'")
      == refused(`query: no document has a span layer named "x"`)
    expect run_command("search corpus '<name>'") == refused("corpus: this isn't an index file")
    expect run_command("search missing '<name>'")
      == CommandResult { exit_code: 2, stderr: "concord: \"missing\": no such file or folder\n" }
    expect run_command("search saved '<name>' --context -1").exit_code == 2
  })
}

test "an index whose parts disagree is refused, though its checksum is right" with scenarios {
  with_index(() => {
    saved = read_file_bytes("saved") else panic("the index was saved")
    (start, body) = (saved[..18], saved[22..].replace("York-based caf", "York-based cab"))
    write_file("saved", concat([start, crc.crc32(0, body).be_bytes(), body]))
    expect run_command("search saved '<name>'")
      == refused("saved: the index's parts disagree, so it has to be built again")
  })
}

test "wrong documents or tables are refused, and the saved index stays" with scenarios {
  (file, contents, message) = each(
    (
      "other",
      "\n{`{"name":"a","text":"ab","tokens":{"w":[[0,3]]}}`}",
      `other: line 2: in "w", 0..3 reaches outside the text`,
    ),
    (
      "other",
      `{"name":"a","text":"","span":{}}`,
      `other: line 1: "span": span isn't allowed here. Did you mean spans?`,
    ),
    ("tables", "0041;;;x;;", "tables: line 1: expected a combining class from 0 to 255"),
    ("tables", "0041;;;0;;0041", "tables: the decomposition of U+0041 leads back to itself"),
  )

  with_index(() => {
    write_file(file, contents)
    expect run_command(index_other) == refused(message)
    expect run_command("search saved '<name>' --format count").stdout == "3\n"
  })
}

test "the index never overwrites an input" with scenarios {
  input = each("corpus", "tables")
  with_index(() => {
    before = read_file(input)
    expect run_command("index corpus --tables tables --out {input}")
      == refused("{input}: the index would overwrite an input")
    expect read_file(input) == before
  })
}

test "whatever fails, the saved index is the old one or the new one" with scenarios {
  with_index(() => check_all_or_nothing(index_other, reads: [`search saved '"caf"'`]))
}

test "a search or a rebuild can run during a rebuild" with scenarios {
  other_command = each(`search saved '"caf"'`, index_sample)
  with_index(() => check_concurrent(index_other, other_command))
}
