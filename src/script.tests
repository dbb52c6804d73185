fn put(line: Int, key: [u8], value: [u8]) -> NumberedRequest {
  NumberedRequest { line, request: :put(key, value) }
}

fn delete(line: Int, key: [u8]) -> NumberedRequest {
  NumberedRequest { line, request: :delete(key) }
}

test "changes wait for a commit, a checkpoint or the end, and keep their lines" {
  expect parse("a\t1\n\ndelete b\ncommit\ncommit\nc\t\\x32\ncheckpoint\ncheckpoint\nd\t3\n\n") == [
    :commit([put(1, "a", "1"), delete(3, "b")]),
    :commit([put(6, "c", "2")]),
    :checkpoint,
    :checkpoint,
    :commit([put(9, "d", "3")]),
  ]
}

test "with nothing waiting, there's no commit" {
  expect parse(each("", "\n", "commit\n")).is_empty()
}

test "a line with a tab is a put, whatever word it starts with" {
  key = each("", "commit", "checkpoint", "delete", "delete me", " ")
  expect parse("{key}\t\n") == [:commit([put(1, key, "")])]
}

test "a delete's key is all that follows its one space" {
  key = each("", " a ", "delete a", "commit")
  expect parse("delete {key}\n") == [:commit([delete(1, key)])]
}

test "a comment has a line number, and doesn't end a commit" {
  expect parse("# fruit\na\t1\n#\n#commit\n#checkpoint\n#b\t2\n#delete a\ndelete c\n# the end\n")
    == [:commit([put(2, "a", "1"), delete(8, "c")])]
}

test "a comment may hold any byte but a newline" {
  byte = u8(each(0..256))
  if byte != '\n' {
    expect parse(concat(["#", [byte], "\na\t1\n"])) == [:commit([put(2, "a", "1")])]
  }
}

test "a # anywhere else is an ordinary byte" {
  expect parse(" #\t#\nno#1\tred # ripe\n\t#\ndelete pear # old\n\\x23\t\n") == [
    :commit([
      put(1, " #", "#"),
      put(2, "no#1", "red # ripe"),
      put(3, "", "#"),
      delete(4, "pear # old"),
      put(5, "#", ""),
    ]),
  ]
}

test "any byte stands for itself, apart from a backslash and those below 32" {
  byte = u8(each(0..256))
  input = concat(["k\t", [byte], "v\n"])
  if byte < 32 or byte == '\\' {
    expect parse(input) fails BadLine { .. }
  } else {
    expect parse(input) == [:commit([put(1, "k", [byte, 'v'])])]
  }
}

fn problem_with(line: Str) -> Problem? {
  _ = parse("a\t1\n\n{line}\nnonsense\ncut") catch bad {
    if bad.line == 3 { return bad.problem }
  }

  none
}

test problem_with {
  "a\t1"        => none
  "a"           => :unknown
  " "           => :unknown
  "delete"      => :unknown
  "Commit"      => :unknown
  "commit "     => :unknown
  " checkpoint" => :unknown
  " # note"     => :unknown
  "commit # ok" => :unknown
  `\x63ommit`   => :unknown
  "commit\r"    => :control_byte
  "a\t1\r"      => :control_byte
  "a\t1\t2"     => :control_byte
  "delete a\r"  => :control_byte
}

test "any other backslash is bad, wherever it is" {
  escape = each(`\`, `\\`, `\t`, `\x`, `\x4`, `\X41`, `\x4g`, `\xg4`, `\x+4`, `\x 4`)
  expect problem_with(each("{escape}\t1", "a\t{escape}", "delete {escape}")) == :bad_escape
}

test "a key may have 1,000 bytes once it's decoded, and no more" {
  key = each("k", `\x00`).repeat(1000)
  (before, after) = each(("", "\tv"), ("delete ", ""))
  expect problem_with("{before}{key}{after}") is none
  expect problem_with("{before}{key}k{after}") == :long_key
}

test "a last line without its newline is bad" {
  last = each("b\t2", "delete a", "commit", "checkpoint", "#", "# cut sho")
  expect parse("a\t1\n{last}") fails BadLine { line: 2, problem: :no_newline }
}

// Random bytes alone would seldom make a character of several.
type Piece = byte(u8) | char(Char)

fn joined(pieces: [Piece]) -> List<u8> {
  pieces.flat_map(piece => match piece {
    :byte(byte) => [byte].list()
    :char(char) => "{char}".into_bytes()
  })
}

test "a line of a scan is a put of the same bytes" (key: List<Piece>, value: List<Piece>) {
  stored_key = joined(key).first_items(1000).list()
  expect parse(line_format.entry(stored_key, joined(value)))
    == [:commit([put(1, stored_key, joined(value))])]
}

test "a line of a scan is a put, whichever byte starts its key" {
  key = [u8(each(0..256)), '#']
  expect parse(line_format.entry(key, key)) == [:commit([put(1, key, key)])]
}

table SampleLine | text: Str {
  put            | "a\t1"
  delete         | "delete a"
  commit         | "commit"
  checkpoint     | "checkpoint"
  empty          | ""
  bad            | "nonsense"
}

type AnnotatedLine = live(SampleLine) | switched_off(SampleLine) | note(List<u8>)
type Reading = accepted(List<Action>) | refused(BadLine)

fn reading(input: [u8]) -> Reading {
  :accepted(parse(input) catch bad { return :refused(bad) })
}

test "input reads as it would with an empty line for each comment" (lines: List<AnnotatedLine>) {
  commented = lines.flat_map(line => match line {
    :live(sample) => concat([sample.text, "\n"])
    :switched_off(sample) => concat(["#", sample.text, "\n"])
    :note(bytes) => concat(["#", bytes.filter(byte => byte != '\n'), "\n"])
  })

  blanked = lines.map(line => if line is :live(sample) { "{sample.text}\n" } else { "\n" })
  expect reading(commented) == reading(blanked.join(""))
}
