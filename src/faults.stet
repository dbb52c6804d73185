// A deliberately faulty replay of each operation, of the sort that a contributor might write. Some
// are right most of the time, and some make a page that reads the same but has other bytes.
//
// A faulty operation has a code of its own. So if its record happens to match and is logged,
// recovery runs this same code on it, and gets the same page.

must not panic

import ./node
import ./operations { Operation, OperationKind }
import ./page { Page }

pub table mistake(kind: OperationKind) -> Str {
  :format    => "doesn't clear the page first"
  :insert    => "shifts one slot too few"
  :remove    => "leaves the cell's bytes behind"
  :overwrite => "counts the value's size in one byte"
  :compact   => "packs the cells in the opposite order"
  :truncate  => "keeps one cell too many"
  :append    => "doesn't close the holes first"
  :link      => "keeps only the page number's low byte"
}

pub fn replay(operation: Operation, edit page: Page) {
  match operation {
    :format(head, cells) => {
      node.write_header(edit page, head)
      node.push_all(edit page, cells)
    }
    :insert(slot, cell) => {
      total = node.count(page)
      node.insert(edit page, slot, cell)
      if slot < total { node.clear_slot(edit page, total) }
    }
    :remove(slot) => node.remove_slot(edit page, slot)
    :overwrite(slot, value) => {
      var mixed = copy node.cell(page, slot).value
      for i in 0..min(value.size % 256, mixed.size) { mixed[i] = value[i] }
      node.overwrite(edit page, slot, mixed)
    }
    :compact => {
      before = copy page
      node.format(edit page, node.header(before), [])
      for cell in reverse node.cells(before) { node.insert(edit page, 0, cell) }
    }
    :truncate(kept) => node.repack(edit page, kept + 1)
    :append(cells) => node.push_all(edit page, cells)
    :link(next) => node.set_link(edit page, next & 0xff)
  }
}
