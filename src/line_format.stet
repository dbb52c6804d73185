// The line that `scan` prints and `apply` reads. This module writes it, reads it, and proves that
// the two agree. It also reads the other lines that `apply` takes.

must only panic explicitly

import ./tree { Request }

pub type Line = request(Request) | commit | checkpoint | empty

pub table Problem | message: Str {
  unknown         | "expected KEY, a tab and VALUE, or delete KEY, commit or checkpoint"
  bad_escape      | "a backslash has to be followed by x and two hex digits"
  control_byte    | "a control character, such as a carriage return or a second tab, has to be escaped"
  long_key        | "a key can't be longer than 1,000 bytes"
  no_newline      | "there's no newline at its end, so it may have been cut short"
}

// One line of a scan. Backslashes, control characters and bytes that aren't UTF-8 are escaped, so
// that a line is always one entry.
pub fn entry(key: [u8], value: [u8]) -> Text { "{escaped_key(key)}\t{escaped(value)}\n" }

// To `apply`, a line that starts with # is a comment.
fn escaped_key(key: [u8]) -> Text {
  if key is ['#', ..] { "\\x23{escaped(key[1..])}" } else { escaped(key) }
}

fn escaped(bytes: [u8]) -> Text {
  claim meaning(result.bytes) == bytes

  var out = "", at = 0
  while at < bytes.size {
    invariant meaning(out.bytes) == bytes[..at]

    if bytes.decode_char(at) is some((char, size)) and is_plain(char) {
      prove "{char}".bytes == bytes[at..at + size]
      proof plain_bytes_mean_themselves(bytes[at..at + size])
      proof meanings_join(out.bytes, bytes[at..at + size])
      out.push_char(char)
      at += size
    } else {
      spec escape = "\\x{Int(bytes[at]).hex(2)}".bytes
      proof meanings_join(out.bytes, escape)
      out.add("\\x{Int(bytes[at]).hex(2)}")
      at += 1
    }
  }

  out
}

fn is_plain(char: Char) -> Bool {
  not (char is '\\' | '\t' | '\n' or char.is_unsafe_to_print())
}

// Reads a line, without its newline.
pub fn parse(text: [u8]) -> Line fails Problem {
  // A comment is never bad and reads as an empty line does, and no other line is skipped.
  claim (succeeds and result is :empty) == (text.is_empty() or text[0] == '#')

  if text is ['#', ..] { return :empty }  // A comment may hold a tab, so this comes first.
  if text.cut('\t') is (key, some(value)) { return :request(:put(parse_key(key), unescape(value))) }
  if text.strip_prefix("delete ") is some(key) { return :request(:delete(parse_key(key))) }
  if text == "commit" { return :commit }
  if text == "checkpoint" { return :checkpoint }
  if text.is_empty() { return :empty }

  // A carriage return can't be seen, so the line may look right.
  fail if text.any(byte => byte < ' ') { :control_byte } else { :unknown }
}

fn parse_key(text: [u8]) -> List<u8> fails Problem {
  key = unescape(text)
  if key.size > tree.max_key_size { fail :long_key }
  key
}

fn unescape(text: [u8]) -> List<u8> fails Problem {
  claim if succeeds { meaning(text) == result } else { meaning(text) is none }

  var bytes = List<u8>(), at = 0
  while at < text.size {
    invariant match meaning(text[at..]) {
      some(rest) => meaning(text) == bytes + rest
      none => meaning(text) is none
    }

    if text[at] < ' ' { fail :control_byte }
    if text[at] == '\\' {
      bytes.push(escaped_byte(text[at..]) else fail :bad_escape)
      at += 4
    } else {
      bytes.push(text[at])
      at += 1
    }
  }

  bytes
}

// Returns none unless the text starts with \xNN.
fn escaped_byte(text: [u8]) -> u8? {
  ['\\', 'x', high, low, ..] = text else return none
  u8(16 * (try high.to_digit(16)) + (try low.to_digit(16)))
}

// The bytes that a key's or a value's text stands for, or none if it's bad. Both `escaped` and
// `unescape` are proved against this, so it has to stay apart from them.
spec fn meaning(text: [u8]) -> [u8]? {
  claim if result is not none {
    every byte in text { byte >= 32 }
  }

  match text {
    [] => []
    ['\\', 'x', high, low, ..] =>
      [u8(16 * (try high.to_digit(16)) + (try low.to_digit(16)))] + try meaning(text[4..])
    ['\\' | 0..=31, ..] => none
    [first, ..] => [first] + try meaning(text[1..])
  }
}

proof fn meanings_join(first: [u8], second: [u8]) {
  claim if meaning(first) is some(start) and meaning(second) is some(end) {
    meaning(first + second) == start + end
  }

  if first.size >= 1 { meanings_join(first[1..], second) }
  if first.size >= 4 { meanings_join(first[4..], second) }
}

proof fn plain_bytes_mean_themselves(text: [u8]) {
  require every byte in text { byte >= 32 and byte != '\\' }
  claim meaning(text) == text
}

// What `scan` prints for a key is one line, which is a put of the same bytes.
pub proof fn an_entry_reads_back(key: [u8], value: [u8]) {
  require key.size <= 1000
  claim entry(key, value).bytes.cut('\n') is (text, some([]))
    and parse(text) succeeds
    and parse(text) is :request(:put(read_key, read_value))
    and read_key == key
    and read_value == value
}
