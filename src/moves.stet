// Describes a change by ranges that moved, as when slots shift or a node is repacked.
//
// The description is a series of edits. Each is the number of unchanged bytes before it, and then
// either twice its size and its new bytes, or twice its size plus one and the offset in the old
// page to copy from. The numbers are varints. A copy always reads the old page, so moves may
// overlap.

must only panic explicitly

import cursor
import leb128
import ./page { Malformed, Page, page_size }

// Sources are found by a hash of the window at every fourth byte of the old page, so a range of 11
// bytes or more is found unless hashes collide.
const window = 8
const stride = 4
const hash_bits = 11

// Starting an edit costs two bytes, so it's no dearer to repeat this many unchanged ones.
const max_bridged = 2

// A move costs about four bytes, so it has to account for at least this many that changed.
const min_changed = 4

type Offset = Int where 0 <= it <= page_size
type WindowOffset = u16 where it <= page_size - window
type Sources = [WindowOffset; 1 << hash_bits]

data Move { from: Offset, to: Offset, size: Offset } where to + size <= page_size

pub fn describe(before: Page, after: Page) -> List<u8> {
  sources = index_windows(before)
  var out = List<u8>(), done = 0
  loop {
    start = done + after[done..].common_prefix(before[done..]).size
    if start == page_size { return out }

    // The new bytes run from start to end, where a move or an unchanged stretch begins.
    var end = start, moved: Move? = none
    for at in start..page_size {
      moved = find_move(before, after, sources, start, at)
      if moved is some(found) {
        end = min(end, found.to)
        break
      }

      if after[at] != before[at] { end = at + 1 } else if at - end >= max_bridged { break }
    }

    if end > start {
      put_edit(edit out, start - done, 2 * (end - start))
      out.extend(after[start..end])
      done = end
    }

    if moved is some(found) {
      put_edit(edit out, found.to - done, 2 * found.size + 1)
      leb128.put(edit out, u64(found.from))
      done = found.to + found.size
    }
  }
}

pub fn replay(edits: [u8], before: Page) -> Page {
  claim never panics

  var page = before, input = cursor.new(edits), done = 0
  while not input.is_at_end() {
    start = done + input.varint_size()
    tagged_size = input.varint_size()
    size = tagged_size / 2
    if start + size > page_size { fail Malformed {} }

    done = start + size
    if tagged_size % 2 == 0 {
      page[start..done].copy_from(input.bytes(size))
    } else {
      from = input.varint_size()
      page[start..done].copy_from(before.slice(from, from + size) else fail Malformed {})
    }
  }

  page
}

fn put_edit(edit out: List<u8>, skipped: Size, tagged_size: Size) {
  leb128.put(edit out, u64(skipped))
  leb128.put(edit out, u64(tagged_size))
}

fn hash(word: u64) -> u64 { (word *% 0x9e37_79b9_7f4a_7c15) >> (64 - hash_bits) }

// Of equal windows this keeps the first, from which a run of zeros goes on longest.
fn index_windows(page: Page) -> Sources {
  var sources: Sources = [0; 1 << hash_bits]
  for step in reverse 0..(page_size - window) / stride + 1 {
    at = step * stride
    sources[hash(page.load_le64(at))] = u16(at)
  }

  sources
}

// Looks for a moved range that includes the window at `at`, and starts no earlier than `earliest`.
fn find_move(before: Page, after: Page, sources: Sources, earliest: Offset, at: Offset) -> Move? {
  require earliest <= at
  claim if result is some(found) { earliest <= found.to }

  word = try after.le64(at)
  source = Int(sources[hash(word)])
  if before.load_le64(source) != word { return none }

  var back = 0
  while back < min(source, at - earliest) and before[source - back - 1] == after[at - back - 1] {
    back += 1
  }

  end = at + after[at..].common_prefix(before[source..]).size
  var changed = 0
  for i in at - back..end {
    changed += Int(after[i] != before[i])
    if changed >= min_changed {
      return Move { from: source - back, to: at - back, size: end - at + back }
    }
  }

  none
}
