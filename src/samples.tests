// Pages and operations for the tests of several modules.
import ./node { Cell, Header }
import ./operations { Operation, OperationKind }
import ./page { Page, blank_page }

pub const long_value: [u8; 300] = ['n'; 300]

// A leaf with 40 short cells after a long one, and a hole where another was removed.
pub fn sample_leaf() -> Page {
  var page = blank_page
  node.format(edit page, Header { kind: :leaf }, [Cell { key: "a", value: [u8('o'); 300] }])
  for i in 0..41 {
    node.insert(edit page, i + 1, Cell { key: "key {100 + i}", value: "value {i * i * 7919}" })
  }

  node.remove(edit page, 7)
  page
}

// An operation of this kind that can be performed on the sample leaf.
pub fn sample_operation(kind: OperationKind) -> Operation {
  cells: List<Cell> = [Cell { key: "x", value: "one" }, Cell { key: "y", value: "" }]
  match kind {
    :format => :format(Header { kind: :branch, level: 3, link: 1000 }, cells)
    :insert => :insert(1, Cell { key: "b", value: "new" })
    :remove => :remove(2)
    :overwrite => :overwrite(0, long_value)
    :compact => :compact
    :truncate => :truncate(20)
    :append => :append(cells)
    :link => :link(70_000)
  }
}

pub fn performed(operation: Operation, before: Page) -> Page {
  var after = before
  operation.perform(edit after)
  after
}
