test "an entry is one line, whatever it holds" {
  expect entry("a\tb\\", "é\n") == "a\\x09b\\x5c\té\\x0a\n"
  expect entry([0xff, 'a'], [0x1b, 0x0d]) == "\\xffa\t\\x1b\\x0d\n"
}

test "a # is escaped only where it would start the line" {
  expect entry("#", "#") == "\\x23\t#\n"
  expect entry("##\n", "") == "\\x23#\\x0a\t\n"
  expect entry(" #", "a#") == " #\ta#\n"
}

test "an escape has digits in either case, and is decoded just once" {
  expect unescape(`\x4a\x4A\xfF\x00`) == ['J', 'J', 0xff, 0]
  expect unescape(`\x5cx41\x411`) == `\x41A1`.bytes
}
