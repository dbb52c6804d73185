// Reads the input of `apply`: lines of puts and deletes, and where to commit or take a checkpoint.

must only panic explicitly

import io
import ./report
import ./traffic { Request }
import ./tree

// Lines count from 1.
pub data Change { line: Int, request: Request }

pub type Batch = List<Change> where it.size > 0

pub type Step = commit(Batch) | checkpoint

pub data BadLine { line: Int, problem: Problem }

pub table Problem | message: Str {
  unknown         | "expected KEY, a tab and VALUE, or delete KEY, commit or checkpoint"
  bad_escape      | "a backslash has to be followed by x and two hex digits"
  control_byte    | "a control character, such as a carriage return or a second tab, has to be escaped"
  long_key        | "a key can't be longer than 1,000 bytes"
  no_newline      | "there's no newline at its end, so it may have been cut short"
}

type Line = request(Request) | commit | checkpoint | empty

// Reads standard input if there's no file.
pub fn read(file: Path?) -> List<Step> { parse(io.reader_or_stdin(file).read_all()) }

fn parse(input: [u8]) -> List<Step> fails BadLine {
  var steps = List<Step>(), waiting = List<Change>(), rest = input, line = 0
  while not rest.is_empty() {
    line += 1
    (text, some(after)) = rest.cut('\n') else fail BadLine { line, problem: :no_newline }
    rest = after
    parsed = parse_line(text) catch problem { fail BadLine { line, problem } }
    match take parsed {
      :request(request) => waiting.push(Change { line, request })
      :commit => add_commit(edit steps, edit waiting)
      :checkpoint => {
        add_commit(edit steps, edit waiting)
        steps.push(:checkpoint)
      }
      :empty => {}
    }
  }

  add_commit(edit steps, edit waiting)
  steps
}

fn add_commit(edit steps: List<Step>, edit waiting: List<Change>) {
  if not waiting.is_empty() { steps.push(:commit(replace(edit waiting, []))) }
}

fn parse_line(text: [u8]) -> Line fails Problem {
  // A comment is never bad and reads as an empty line does, and no other line is skipped.
  claim (succeeds and result is :empty) == (text.is_empty() or text[0] == '#')

  if text is ['#', ..] { return :empty }  // A comment may hold a tab, so this comes first.
  if text.cut('\t') is (key, some(value)) { return :request(:put(parse_key(key), unescape(value))) }
  if text.strip_prefix("delete ") is some(key) { return :request(:delete(parse_key(key))) }
  if text == "commit" { return :commit }
  if text == "checkpoint" { return :checkpoint }
  if text.is_empty() { return :empty }

  // A carriage return can't be seen, so the line may look right.
  fail if text.any(byte => byte < ' ') { :control_byte } else { :unknown }
}

fn parse_key(text: [u8]) -> List<u8> fails Problem {
  key = unescape(text)
  if key.size > tree.max_key_size { fail :long_key }
  key
}

fn unescape(text: [u8]) -> List<u8> fails Problem {
  claim if succeeds { meaning(text) == result } else { meaning(text) is none }

  var bytes = List<u8>(), at = 0
  while at < text.size {
    invariant match meaning(text[at..]) {
      some(rest) => meaning(text) == bytes + rest
      none => meaning(text) is none
    }

    if text[at] < ' ' { fail :control_byte }
    if text[at] == '\\' {
      bytes.push(escaped_byte(text[at..]) else fail :bad_escape)
      at += 4
    } else {
      bytes.push(text[at])
      at += 1
    }
  }

  bytes
}

// Returns none unless the text starts with \xNN.
fn escaped_byte(text: [u8]) -> u8? {
  ['\\', 'x', high, low, ..] = text else return none
  u8(16 * (try high.to_digit(16)) + (try low.to_digit(16)))
}

// The bytes that a key's or a value's text stands for, or none if it's bad.
pub spec fn meaning(text: [u8]) -> [u8]? {
  claim if result is not none {
    every byte in text { byte >= 32 }
  }

  match text {
    [] => []
    ['\\', 'x', high, low, ..] =>
      [u8(16 * (try high.to_digit(16)) + (try low.to_digit(16)))] + try meaning(text[4..])
    ['\\' | 0..=31, ..] => none
    [first, ..] => [first] + try meaning(text[1..])
  }
}

pub proof fn meanings_join(first: [u8], second: [u8]) {
  claim if meaning(first) is some(start) and meaning(second) is some(end) {
    meaning(first + second) == start + end
  }

  if first.size >= 1 { meanings_join(first[1..], second) }
  if first.size >= 4 { meanings_join(first[4..], second) }
}

pub proof fn plain_bytes_mean_themselves(text: [u8]) {
  require every byte in text { byte >= 32 and byte != '\\' }
  claim meaning(text) == text
}

// What `scan` prints for a key is one line, which is a put of the same bytes.
pub proof fn an_entry_reads_back(key: [u8], value: [u8]) {
  require key.size <= 1000
  claim report.entry(key, value).bytes.cut('\n') is (text, some([]))
    and parse_line(text) succeeds
    and parse_line(text) is :request(:put(read_key, read_value))
    and read_key == key
    and read_value == value
}
