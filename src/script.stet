// Reads the input of `apply`: lines of puts and deletes, and where to commit or take a checkpoint.

must only panic explicitly

import io
import ./traffic { Request }
import ./tree

// Lines count from 1.
pub data Change { line: Int, request: Request }

pub type Batch = List<Change> where it.size > 0

pub type Step = commit(Batch) | checkpoint

pub data BadLine { line: Int, problem: Problem }

pub table Problem | message: Str {
  unknown         | "expected KEY, a tab and VALUE, or delete KEY, commit or checkpoint"
  bad_escape      | "a backslash has to be followed by x and two hex digits"
  control_byte    | "a control character, such as a carriage return or a second tab, has to be escaped"
  long_key        | "a key can't be longer than 1,000 bytes"
  no_newline      | "there's no newline at its end, so it may have been cut short"
}

type Line = request(Request) | commit | checkpoint | empty

// Reads standard input if there's no file.
pub fn read(file: Path?) -> List<Step> { parse(io.reader_or_stdin(file).read_all()) }

fn parse(input: [u8]) -> List<Step> fails BadLine {
  var steps = List<Step>(), waiting = List<Change>(), rest = input, line = 0
  while not rest.is_empty() {
    line += 1
    (text, some(after)) = rest.cut('\n') else fail BadLine { line, problem: :no_newline }
    rest = after
    parsed = parse_line(text) catch problem { fail BadLine { line, problem } }
    match take parsed {
      :request(request) => waiting.push(Change { line, request })
      :commit => add_commit(edit steps, edit waiting)
      :checkpoint => {
        add_commit(edit steps, edit waiting)
        steps.push(:checkpoint)
      }
      :empty => {}
    }
  }

  add_commit(edit steps, edit waiting)
  steps
}

fn add_commit(edit steps: List<Step>, edit waiting: List<Change>) {
  if not waiting.is_empty() { steps.push(:commit(replace(edit waiting, []))) }
}

fn parse_line(text: [u8]) -> Line fails Problem {
  if text.cut('\t') is (key, some(value)) { return :request(:put(parse_key(key), unescape(value))) }
  if text.strip_prefix("delete ") is some(key) { return :request(:delete(parse_key(key))) }
  if text == "commit" { return :commit }
  if text == "checkpoint" { return :checkpoint }
  if text.is_empty() { return :empty }

  // A carriage return can't be seen, so the line may look right.
  fail if text.any(byte => byte < ' ') { :control_byte } else { :unknown }
}

fn parse_key(text: [u8]) -> List<u8> fails Problem {
  key = unescape(text)
  if key.size > tree.max_key_size { fail :long_key }
  key
}

fn unescape(text: [u8]) -> List<u8> fails Problem {
  var bytes = List<u8>(), at = 0
  while at < text.size {
    if text[at] < ' ' { fail :control_byte }
    if text[at] == '\\' {
      bytes.push(escaped_byte(text[at..]) else fail :bad_escape)
      at += 4
    } else {
      bytes.push(text[at])
      at += 1
    }
  }

  bytes
}

// Returns none unless the text starts with \xNN.
fn escaped_byte(text: [u8]) -> u8? {
  ['\\', 'x', high, low, ..] = text else return none
  u8(16 * (try high.to_digit(16)) + (try low.to_digit(16)))
}
