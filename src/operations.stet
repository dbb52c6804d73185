// The operations that the tree performs on a page, and their records.
//
// A record is the operation's code and then its arguments. Numbers are varints, and a key or a
// value has its size in front.

must not panic

import cursor { Cursor }
import leb128
import ./faults
import ./node { Cell, Header }
import ./page { Malformed, Page, PageNumber }

pub type Operation =
  | format(head: Header, cells: List<Cell>)  // Replaces the whole page.
  | insert(slot: Size, cell: Cell)
  | remove(slot: Size)
  | overwrite(slot: Size, value: [u8])  // The new value has the old one's size.
  | compact                             // Closes the holes that removed cells left.
  | truncate(kept: Size)                // Keeps the lower half of a node that's split.
  | append(cells: List<Cell>)           // Takes in the cells of a sibling.
  | link(next: PageNumber)

// Logs on disk hold these codes, so never change or reuse one.
pub table OperationKind | code: u8 {
  format                | 0
  insert                | 1
  remove                | 2
  overwrite             | 3
  compact               | 4
  truncate              | 5
  append                | 6
  link                  | 7
}

// Added to an operation's code, this asks for the faulty version of its replay.
const faulty_bit: u8 = 0x80

pub fn Operation.kind(self) -> OperationKind {
  match self {
    :format(_, _) => :format
    :insert(_, _) => :insert
    :remove(_) => :remove
    :overwrite(_, _) => :overwrite
    :compact => :compact
    :truncate(_) => :truncate
    :append(_) => :append
    :link(_) => :link
  }
}

pub fn Operation.perform(self, edit page: Page) {
  match self {
    :format(head, cells) => node.format(edit page, head, cells)
    :insert(slot, cell) => node.insert(edit page, slot, cell)
    :remove(slot) => node.remove(edit page, slot)
    :overwrite(slot, value) => node.overwrite(edit page, slot, value)
    :compact => node.repack(edit page, node.count(page))
    :truncate(kept) => node.repack(edit page, kept)
    :append(cells) => {
      node.repack(edit page, node.count(page))
      node.push_all(edit page, cells)
    }
    :link(next) => node.set_link(edit page, next)
  }
}

// Appends the operation's record.
pub fn describe(operation: Operation, edit out: List<u8>, is_faulty: Bool = false) {
  out.push(operation.kind().code | if is_faulty { faulty_bit } else { 0 })
  match operation {
    :format(head, cells) => {
      out.extend([u8(Int(head.kind)), head.level])
      leb128.put(edit out, head.link)
      for cell in cells { put_cell(edit out, cell) }
    }
    :insert(slot, cell) => {
      leb128.put(edit out, u64(slot))
      put_cell(edit out, cell)
    }
    :remove(slot) => leb128.put(edit out, u64(slot))
    :overwrite(slot, value) => {
      leb128.put(edit out, u64(slot))
      cursor.put_length_prefixed(edit out, value)
    }
    :compact => {}
    :truncate(kept) => leb128.put(edit out, u64(kept))
    :append(cells) => for cell in cells { put_cell(edit out, cell) }
    :link(next) => leb128.put(edit out, next)
  }
}

pub fn replay(record: [u8], edit page: Page) {
  var input = cursor.new(record)
  code = input.u8()
  kind = OperationKind.all.first_where(known => known.code == code & ~faulty_bit)
    else fail Malformed {}
  operation = read_arguments(kind, edit input)
  if not input.is_at_end() { fail Malformed {} }
  if code & faulty_bit == 0 {
    operation.perform(edit page)
  } else {
    faults.replay(operation, edit page)
  }
}

fn read_arguments(kind: OperationKind, edit input: Cursor) -> Operation {
  match kind {
    :format => :format(read_header(edit input), read_cells(edit input))
    :insert => :insert(input.varint_size(), read_cell(edit input))
    :remove => :remove(input.varint_size())
    :overwrite => :overwrite(input.varint_size(), input.length_prefixed())
    :compact => :compact
    :truncate => :truncate(input.varint_size())
    :append => :append(read_cells(edit input))
    :link => :link(read_page_number(edit input))
  }
}

fn put_cell(edit out: List<u8>, cell: Cell) {
  cursor.put_length_prefixed(edit out, cell.key)
  cursor.put_length_prefixed(edit out, cell.value)
}

fn read_cell(edit input: Cursor) -> Cell {
  Cell { key: input.length_prefixed(), value: input.length_prefixed() }
}

// The cells run to the end of the record.
fn read_cells(edit input: Cursor) -> List<Cell> {
  var cells = List<Cell>()
  while not input.is_at_end() { cells.push(read_cell(edit input)) }
  cells
}

fn read_header(edit input: Cursor) -> Header {
  kind = node.Kind.all.get(input.u8()) else fail Malformed {}
  Header { kind, level: input.u8(), link: read_page_number(edit input) }
}

fn read_page_number(edit input: Cursor) -> PageNumber {
  u32.of(input.varint()) else fail Malformed {}
}
