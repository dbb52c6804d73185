// The layout of the tree's pages. Each is a node: a header and a list of cells.
//
//   header   kind (1 byte), level (1), cell count (2), offset of the lowest cell (2), link (4)
//   slots    the offset of each cell (2 bytes), in key order
//   gap      zeros
//   cells    key size (2 bytes), value size (2), key, value. They fill the page from its end
//
// Removing a cell leaves a hole among the others, until the node is repacked.

// Replay runs this code on whatever a record says, so a bad record has to fail and not panic.
must not panic

import ./page { Malformed, Page, PageNumber, blank_page, page_size }

const count_at = 2
const cells_start_at = 4
const link_at = 6
const header_size = 10
const slot_size = 2
const cell_header_size = 4
const max_cells = (page_size - header_size) / slot_size

// The room for cells and their slots in an empty node.
pub const capacity = page_size - header_size

pub type Kind = free | leaf | branch | overflow | free_list

// `level` is the height above the leaves. `link` is the next page of a chain, or 0 at its end.
pub data Header { kind: Kind, level: u8 = 0, link: PageNumber = 0 }

pub data Cell { key: [u8], value: [u8] }

type Count = Int where 0 <= it <= max_cells

// A range of bytes in a page.
data Span { start: Size, end: Size } where start <= end <= page_size

// The room that a cell takes, with its slot.
pub fn Cell.footprint(self) -> Size { slot_size + cell_header_size + @key.size + @value.size }

pub fn header(page: Page) -> Header {
  kind = Kind.all.get(page[0]) else fail Malformed {}
  Header { kind, level: page[1], link: page.load_le32(link_at) }
}

pub fn count(page: Page) -> Count { Count.of(page.load_le16(count_at)) else fail Malformed {} }

pub fn cell(page: Page, slot: Int) -> Cell {
  span = cell_span(page, slot)
  bytes = page[span.start..span.end]
  key_end = cell_header_size + Int(bytes.le16(0) else fail Malformed {})
  if key_end > bytes.size { fail Malformed {} }
  Cell { key: bytes[cell_header_size..key_end], value: bytes[key_end..] }
}

pub fn cells(page: Page) -> List<Cell> {
  var found = List<Cell>()
  for slot in 0..count(page) { found.push(cell(page, slot)) }
  found
}

// Returns the first slot whose key isn't below `key`, and whether it holds that very key.
pub fn search(page: Page, key: [u8]) -> (Int, Bool) {
  total = count(page)
  var low = 0, high: Int = total
  while low < high {
    middle = low + (high - low) / 2
    if cell(page, middle).key.less(key) { low = middle + 1 } else { high = middle }
  }

  (low, low < total and cell(page, low).key == key)
}

// The room that the cells and their slots take, not counting holes.
pub fn used_bytes(page: Page) -> Size {
  var used: Size = 0
  for slot in 0..count(page) {
    span = cell_span(page, slot)
    used += slot_size + span.end - span.start
    if used > capacity { fail Malformed {} }
  }

  used
}

// The room that a new cell can have without repacking the node.
pub fn gap_bytes(page: Page) -> Size {
  span = gap(page)
  span.end - span.start
}

fn slot_offset(slot: Int) -> Size {
  require 0 <= slot <= max_cells

  header_size + slot * slot_size
}

fn gap(page: Page) -> Span {
  start = slot_offset(count(page))
  end = Int(page.load_le16(cells_start_at))
  if not (start <= end <= page_size) { fail Malformed {} }
  Span { start, end }
}

fn cell_span(page: Page, slot: Int) -> Span {
  if not (0 <= slot < count(page)) { fail Malformed {} }
  start = Int(page.load_le16(slot_offset(slot)))
  if start > page_size - cell_header_size { fail Malformed {} }
  end = start + cell_header_size + Int(page.load_le16(start)) + Int(page.load_le16(start + 2))
  if end > page_size { fail Malformed {} }
  Span { start, end }
}

// Replaces the whole page with a node that has these cells and no holes.
pub fn format(edit page: Page, head: Header, contents: [Cell]) {
  page = blank_page
  write_header(edit page, head)
  push_all(edit page, contents)
}

// Writes the header of a node with no cells, and leaves the rest of the page alone.
pub fn write_header(edit page: Page, head: Header) {
  page[0] = u8(Int(head.kind))
  page[1] = head.level
  page.store_le16(count_at, 0)
  page.store_le16(cells_start_at, page_size)
  set_link(edit page, head.link)
}

pub fn set_link(edit page: Page, link: PageNumber) { page.store_le32(link_at, link) }

pub fn insert(edit page: Page, slot: Int, added: Cell) {
  total = count(page)
  room = gap(page)
  if not (0 <= slot <= total) or added.footprint() > room.end - room.start { fail Malformed {} }

  value_start = room.end - added.value.size
  key_start = value_start - added.key.size
  start = key_start - cell_header_size
  page.store_le16(start, u16(added.key.size))
  page.store_le16(start + 2, u16(added.value.size))
  page[key_start..value_start].copy_from(added.key)
  page[value_start..room.end].copy_from(added.value)

  at = slot_offset(slot)
  page.copy_items(at, at + slot_size, room.start - at)
  page.store_le16(at, u16(start))
  page.store_le16(count_at, u16(total + 1))
  page.store_le16(cells_start_at, u16(start))
}

pub fn push_all(edit page: Page, contents: [Cell]) {
  for added in contents { insert(edit page, count(page), added) }
}

pub fn remove(edit page: Page, slot: Int) {
  span = cell_span(page, slot)
  page[span.start..span.end].fill(0)
  remove_slot(edit page, slot)
}

// Takes a cell out of the list, and leaves its bytes where they are.
pub fn remove_slot(edit page: Page, slot: Int) {
  total = count(page)
  if not (0 <= slot < total) { fail Malformed {} }

  at = slot_offset(slot)
  last = slot_offset(total - 1)
  page.copy_items(at + slot_size, at, last - at)
  clear_slot(edit page, total - 1)
  page.store_le16(count_at, u16(total - 1))
}

pub fn clear_slot(edit page: Page, slot: Int) {
  if not (0 <= slot < max_cells) { fail Malformed {} }
  page.store_le16(slot_offset(slot), 0)
}

// Replaces a cell's value with another of the same size.
pub fn overwrite(edit page: Page, slot: Int, value: [u8]) {
  end = cell_span(page, slot).end
  if value.size != cell(page, slot).value.size or value.size > end { fail Malformed {} }
  page[end - value.size..end].copy_from(value)
}

// Keeps only the first cells, and closes the holes between them.
pub fn repack(edit page: Page, kept: Int) {
  before = copy page
  contents = cells(before)
  format(edit page, header(before), contents.slice(0, kept) else fail Malformed {})
}
