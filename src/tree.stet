// A B+ tree of keys and values, in the order of the keys' bytes.
//
// A branch has a cell for each child, with the lowest key that the child may hold. That includes
// its first child, so branches split and merge just as leaves do. The root never leaves its page.

import ./node { Cell, Header }
import ./page { Damaged, Malformed, Page, PageNumber }
import ./pager { Pager }
import ./space
import ./values

pub const root: PageNumber = 2

// With cells of up to a quarter of a node, either half of a split has room for one more.
const max_footprint = node.capacity / 4

// A node that uses less than this is worth merging. One that has just been split uses more.
const sparse_bytes = node.capacity / 4

pub const max_key_size = 1000

pub type Request = put(key: List<u8>, value: List<u8>) | delete(key: List<u8>)

// A node on the way from the root to a key, and the slot in it that leads on or is the key's.
data Step { number: PageNumber, slot: Size }

// Where a key is or belongs. `branches` starts at the root, and `stored` is the leaf's value.
data Place { branches: List<Step>, leaf: Step, stored: List<u8>? }

pub fn get(pager: Pager, key: [u8]) -> List<u8>? {
  if pager.page_count == 0 { return none }
  values.load(pager, try locate(pager, key).stored)
}

// Visits every key and its value, in order.
pub fn scan<E>(pager: Pager, visit: fn([u8], [u8]) fails E) {
  if pager.page_count > 0 { scan_below(pager, pager.read(root), visit) }
}

fn scan_below<E>(pager: Pager, page: Page, visit: fn([u8], [u8]) fails E) {
  is_leaf = node.header(page).level == 0
  for slot, cell in node.cells(page) {
    if is_leaf {
      visit(cell.key, values.load(pager, cell.value))
    } else {
      scan_below(pager, read_child(pager, page, slot), visit)
    }
  }
}

pub fn perform(edit pager: Pager, request: Request) {
  match request {
    :put(key, value) => put(edit pager, key, value)
    :delete(key) => _ = delete(edit pager, key)
  }
}

pub fn put(edit pager: Pager, key: [u8], value: [u8]) {
  require key.size <= max_key_size

  if pager.page_count == 0 {
    space.start(edit pager)
    _ = pager.add_page(:format(header_at(0), []))
  }

  place = locate(pager, key)
  if place.stored is some(replaced) { values.release(edit pager, replaced) }
  stored = values.store(edit pager, value, max_footprint - Cell { key, value: [] }.footprint())
  if place.stored is some(replaced) {
    if replaced.size == stored.size {
      return pager.change(place.leaf.number, :overwrite(place.leaf.slot, stored))
    }

    pager.change(place.leaf.number, :remove(place.leaf.slot))
  }

  insert(edit pager, place.branches, place.leaf, Cell { key, value: stored })
}

// Returns whether the key was there.
pub fn delete(edit pager: Pager, key: [u8]) -> Bool {
  if pager.page_count == 0 { return false }
  place = locate(pager, key)
  values.release(edit pager, place.stored else return false)
  pager.change(place.leaf.number, :remove(place.leaf.slot))
  for step in reverse place.branches { merge_if_sparse(edit pager, step) }
  shorten_root(edit pager)
  true
}

fn locate(pager: Pager, key: [u8]) -> Place {
  var branches = List<Step>(), number = root, page = pager.read(root)
  loop {
    (slot, is_found) = node.search(page, key)
    if node.header(page).level == 0 {
      stored = if is_found { some(copy node.cell(page, slot).value) } else { none }
      return Place { branches, leaf: Step { number, slot }, stored }
    }

    taken = if is_found { slot } else { slot - 1 }
    child = child_number(page, taken)
    branches.push(Step { number, slot: taken })
    (number, page) = (child, read_child(pager, page, taken))
  }
}

// Adds a cell to the node at `step`, whose ancestors are `branches`.
fn insert(edit pager: Pager, branches: [Step], step: Step, cell: Cell) {
  page = pager.read(step.number)
  if cell.footprint() > node.gap_bytes(page) {
    if cell.footprint() > node.capacity - node.used_bytes(page) {
      return split(edit pager, branches, step, cell)
    }

    pager.change(step.number, :compact)
  }

  pager.change(step.number, :insert(step.slot, cell))
}

// Moves the upper half of a full node to a new one, and adds the cell to the half where it belongs.
fn split(edit pager: Pager, branches: [Step], step: Step, cell: Cell) {
  parent = branches.last() else {
    child = deepen_root(edit pager)
    return split(edit pager, [Step { number: root, slot: 0 }], Step { ..step, number: child }, cell)
  }

  page = pager.read(step.number)
  cells = node.cells(page)
  kept = lower_half_size(cells)
  upper = space.allocate(edit pager, node.header(page), copy cells[kept..])
  pager.change(step.number, :truncate(kept))
  if step.slot <= kept {
    pager.change(step.number, :insert(step.slot, cell))
  } else {
    pager.change(upper, :insert(step.slot - kept, cell))
  }

  pointer = Cell { key: cells[kept].key, value: upper.le_bytes() }
  insert(
    edit pager,
    branches[..branches.size - 1],
    Step { ..parent, slot: parent.slot + 1 },
    pointer,
  )
}

// Returns how many cells it takes to reach half of their bytes, leaving at least two.
fn lower_half_size(cells: [Cell]) -> Size {
  // A full node has four cells or more. With two in each half, a tree has fewer nodes than keys.
  claim if cells.size >= 4 { 2 <= result <= cells.size - 2 }

  half = cells.sum(cell => cell.footprint()) / 2
  var kept = 0, bytes = 0
  while (kept < 2 or bytes < half) and kept < cells.size - 2 {
    bytes += cells[kept].footprint()
    kept += 1
  }

  kept
}

// Moves the root's cells to a new node, which becomes its only child, and returns that.
fn deepen_root(edit pager: Pager) -> PageNumber {
  page = pager.read(root)
  head = node.header(page)
  child = space.allocate(edit pager, head, node.cells(page))
  pager.change(root, :format(header_at(head.level + 1), [
    Cell { key: [], value: child.le_bytes() },
  ]))
  child
}

// Merges the child at `step` with a neighbor, if it's nearly empty and the two fit in one node.
fn merge_if_sparse(edit pager: Pager, step: Step) {
  parent = pager.read(step.number)
  used = node.used_bytes(read_child(pager, parent, step.slot))
  if used >= sparse_bytes { return }

  for neighbor in [step.slot - 1, step.slot + 1] {
    if 0 <= neighbor < node.count(parent)
        and used + node.used_bytes(read_child(pager, parent, neighbor)) <= node.capacity {
      upper_slot = max(step.slot, neighbor)
      upper = read_child(pager, parent, upper_slot)
      pager.change(child_number(parent, upper_slot - 1), :append(node.cells(upper)))
      pager.change(step.number, :remove(upper_slot))
      return space.release(edit pager, child_number(parent, upper_slot))
    }
  }
}

// While the root has only one child, it takes that child's place.
fn shorten_root(edit pager: Pager) {
  loop {
    page = pager.read(root)
    if node.header(page).level == 0 or node.count(page) > 1 { return }
    child = read_child(pager, page, 0)
    pager.change(root, :format(node.header(child), node.cells(child)))
    space.release(edit pager, child_number(page, 0))
  }
}

pub fn header_at(level: u8) -> Header {
  Header { kind: if level == 0 { :leaf } else { :branch }, level }
}

pub fn child_number(branch: Page, slot: Int) -> PageNumber {
  node.cell(branch, slot).value.le32(0) else fail Malformed {}
}

// Checking the level means that no walk down the tree can loop.
pub fn read_child(pager: Pager, branch: Page, slot: Int) -> Page {
  number = child_number(branch, slot)
  child = pager.read(number)
  if node.header(child) != header_at(node.header(branch).level - 1) {
    fail Damaged { reason: "page {number} is out of place in the tree" }
  }

  child
}
