// Reads a whole store, and checks that its pages make one well-ordered tree.

import ./node
import ./page { Damaged, Page, PageNumber }
import ./pager { Pager }
import ./space
import ./tree
import ./values

pub data Census { keys: Int = 0, levels: Int = 0, pages: Int = 0, free_pages: Int = 0 }

type Audit { census: Census = Census {}, reached: Set<PageNumber> = Set() }

// The keys that a node may hold. `high` is itself excluded, and none if there's no limit.
data Bounds { low: [u8], high: [u8]? }

pub fn run(pager: Pager) -> Census {
  if pager.page_count == 0 { return Census {} }

  var audit = Audit {}
  root = pager.read(tree.root)
  audit.check_node(pager, tree.root, root, Bounds { low: [], high: none })
  audit.reach(space.free_list_page)
  space.each_free_page(pager, number => {
    audit.reach(number)
    audit.census.free_pages += 1
  })

  for number in 1..=pager.page_count {
    if not audit.reached.has(number) { fail damage(number, "is neither in use nor free") }
  }

  Census { ..audit.census, levels: Int(node.header(root).level) + 1, pages: pager.page_count }
}

fn Audit.check_node(edit self, pager: Pager, number: PageNumber, page: Page, bounds: Bounds) {
  @reach(number)
  cells = node.cells(page)
  is_leaf = node.header(page).level == 0
  if not is_leaf and cells.first()?.key != bounds.low {
    fail damage(number, "doesn't start at its lowest key")
  }

  for slot, cell in cells {
    next = cells.get(slot + 1)?.key else bounds.high
    if cell.key.less(bounds.low) or (next is some(limit) and not cell.key.less(limit)) {
      fail damage(number, "has a key out of order")
    }

    if is_leaf {
      @census.keys += 1
      for overflow in values.overflow_pages(pager, cell.value) { @reach(overflow) }
    } else {
      child = tree.read_child(pager, page, slot)
      @check_node(pager, tree.child_number(page, slot), child, Bounds { low: cell.key, high: next })
    }
  }
}

fn Audit.reach(edit self, number: PageNumber) {
  if @reached.has(number) { fail damage(number, "is used twice") }
  @reached.add(number)
}

fn damage(number: PageNumber, problem: Str) -> Damaged {
  Damaged { reason: "page {number} {problem}" }
}
