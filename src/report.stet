// What the commands print.

import ./audit { Census }

pub fn census(found: Census) -> Text {
  keys = found.keys.with_noun("key")
  levels = found.levels.with_noun("level")
  pages = found.pages.with_noun("page")
  "sound: {keys}, {levels}, {pages} ({found.free_pages.with_commas()} free)\n"
}

// One line of a scan. Backslashes, control characters and bytes that aren't UTF-8 are escaped, so
// that a line is always one entry.
pub fn entry(key: [u8], value: [u8]) -> Text { "{escaped(key)}\t{escaped(value)}\n" }

fn escaped(bytes: [u8]) -> Text {
  var out = "", at = 0
  while at < bytes.size {
    if bytes.decode_char(at) is some((char, size)) and is_plain(char) {
      out.push_char(char)
      at += size
    } else {
      out.add("\\x{Int(bytes[at]).hex(2)}")
      at += 1
    }
  }

  out
}

fn is_plain(char: Char) -> Bool {
  not (char is '\\' | '\t' | '\n' or char.is_unsafe_to_print())
}

test "an entry is one line, whatever it holds" {
  expect entry("a\tb\\", "é\n") == "a\\x09b\\x5c\té\\x0a\n"
  expect entry([0xff, 'a'], [0x1b, 0x0d]) == "\\xffa\t\\x1b\\x0d\n"
}
