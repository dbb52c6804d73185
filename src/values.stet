// How a leaf holds a value: a 0 and the value itself, or a 1 and the number of the first page in a
// chain of overflow pages (4 bytes).

import ./node { Cell, Header }
import ./page { Malformed, PageNumber }
import ./pager { Pager }
import ./space

// The room that a leaf needs for a value of any size.
pub const reference_size = 5

const piece_size = node.capacity - Cell { key: [], value: [] }.footprint()

// Returns what the leaf has to hold, which takes at most `room` bytes.
pub fn store(edit pager: Pager, value: [u8], room: Size) -> List<u8> {
  require room >= reference_size
  claim if succeeds { result.size <= room }

  if value.size < room { return [u8(0)] + value }

  // The last piece goes first, so that each page knows the next.
  var next: PageNumber = 0
  for index in reverse 0..value.size.ceil_div(piece_size) {
    piece = Cell { key: [], value: value[index * piece_size..].first_items(piece_size) }
    next = space.allocate(edit pager, Header { kind: :overflow, link: next }, [piece])
  }

  var reference: List<u8> = [1]
  reference.put_le32(next)
  reference
}

pub fn load(pager: Pager, stored: [u8]) -> List<u8> {
  first = first_page(stored) else return copy stored[1..]
  var value = List<u8>()
  space.each_in_chain(pager, first, :overflow, (_, page) => value.extend(node.cell(page, 0).value))
  value
}

pub fn release(edit pager: Pager, stored: [u8]) {
  for number in overflow_pages(pager, stored) { space.release(edit pager, number) }
}

pub fn overflow_pages(pager: Pager, stored: [u8]) -> List<PageNumber> {
  first = first_page(stored) else return []
  var numbers = List<PageNumber>()
  space.each_in_chain(pager, first, :overflow, (number, _) => numbers.push(number))
  numbers
}

// Returns none for a value that's in the leaf itself.
fn first_page(stored: [u8]) -> PageNumber? {
  match stored {
    [0, ..] => none
    [1, _, _, _, _] => stored.load_le32(1)
    else => fail Malformed {}
  }
}
