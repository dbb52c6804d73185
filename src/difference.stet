// Describes a change by the bytes that differ.
//
// A difference is a series of patches. Each is the number of unchanged bytes before it, its size,
// and its new bytes. The numbers are varints.

must only panic explicitly

import cursor
import leb128
import ./page { Malformed, Page, page_size }

// Starting a patch costs two bytes, so it's no dearer to repeat this many unchanged ones.
const max_bridged = 2

pub fn describe(before: Page, after: Page) -> List<u8> {
  var out = List<u8>(), done = 0
  loop {
    start = done + after[done..].common_prefix(before[done..]).size
    if start == page_size { return out }

    var end = start + 1
    for at in start + 1..page_size {
      if after[at] != before[at] { end = at + 1 } else if at - end >= max_bridged { break }
    }

    leb128.put(edit out, u64(start - done))
    cursor.put_length_prefixed(edit out, after[start..end])
    done = end
  }
}

pub fn replay(difference: [u8], edit page: Page) {
  claim never panics

  var input = cursor.new(difference), done = 0
  while not input.is_at_end() {
    start = done + input.varint_size()
    patch = input.length_prefixed()
    if start + patch.size > page_size { fail Malformed {} }
    done = start + patch.size
    page[start..done].copy_from(patch)
  }
}
