// Pages and operations for the tests of several modules.
import ./node { Cell, Header }
import ./operations { Operation, OperationKind }
import ./page { Page, blank_page, page_size }
import ./pager { Recorder }

pub const long_value: [u8; 300] = ['n'; 300]

// A leaf with 40 short cells after a long one, and a hole where another was removed.
pub fn sample_leaf() -> Page {
  var page = blank_page
  node.format(edit page, Header { kind: :leaf }, [Cell { key: "a", value: [u8('o'); 300] }])
  for i in 0..41 {
    node.insert(edit page, i + 1, Cell { key: "key {100 + i}", value: "value {i * i * 7919}" })
  }

  node.remove(edit page, 7)
  page
}

// An operation of this kind that can be performed on the sample leaf.
pub fn sample_operation(kind: OperationKind) -> Operation {
  cells: List<Cell> = [Cell { key: "x", value: "one" }, Cell { key: "y", value: "" }]
  match kind {
    :format => :format(Header { kind: :branch, level: 3, link: 1000 }, cells)
    :insert => :insert(1, Cell { key: "b", value: "new" })
    :remove => :remove(2)
    :overwrite => :overwrite(0, long_value)
    :compact => :compact
    :truncate => :truncate(20)
    :append => :append(cells)
    :link => :link(70_000)
  }
}

pub fn performed(operation: Operation, before: Page) -> Page {
  var after = before
  operation.perform(edit after)
  after
}

pub type Place = Int where 0 <= it < page_size

// A change to a page's bytes that pays no heed to its layout.
pub type Scribble =
  | set(at: Place, byte: u8)
  | fill(at: Place, size: Place, byte: u8)
  | move(from: Place, to: Place, size: Place)

pub fn scribbled(before: Page, scribbles: [Scribble]) -> Page {
  var page = before
  for scribble in scribbles {
    match scribble {
      :set(at, byte) => page[at] = byte
      :fill(at, size, byte) => page[at..min(at + size, page_size)].fill(byte)
      :move(from, to, size) => page.copy_items(from, to, min(size, page_size - max(from, to)))
    }
  }

  page
}

// A mistake that nobody planted: the record of a remove names the next slot.
pub data OffByOne {}

pub OffByOne is Recorder {
  fn describe(self, operation: Operation, edit out: List<u8>, is_faulty: Bool) {
    recorded = if operation is :remove(slot) { Operation.remove(slot + 1) } else { operation }
    operations.describe(recorded, edit out, is_faulty)
  }
}
