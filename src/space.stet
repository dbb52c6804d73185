// Hands out pages, and reuses those that were freed. Page 1 links to the chain of free pages.

import ./node { Cell, Header, Kind }
import ./page { Damaged, Page, PageNumber }
import ./pager { Pager }

pub const free_list_page: PageNumber = 1

// Sets up a store that has no pages yet.
pub fn start(edit pager: Pager) {
  require pager.page_count == 0

  _ = pager.add_page(:format(Header { kind: :free_list }, []))
}

pub fn allocate(edit pager: Pager, head: Header, take cells: List<Cell>) -> PageNumber {
  number = link_of(pager, free_list_page, :free_list)
  if number == 0 { return pager.add_page(:format(head, cells)) }

  pager.change(free_list_page, :link(link_of(pager, number, :free)))
  pager.change(number, :format(head, cells))
  number
}

pub fn release(edit pager: Pager, number: PageNumber) {
  next = link_of(pager, free_list_page, :free_list)
  pager.change(number, :format(Header { kind: :free, link: next }, []))
  pager.change(free_list_page, :link(number))
}

pub fn each_free_page<E>(pager: Pager, visit: fn(PageNumber) fails E) {
  first = link_of(pager, free_list_page, :free_list)
  each_in_chain(pager, first, :free, (number, _) => visit(number))
}

// Visits the pages that are linked from `first` on, which all have to be of this kind.
pub fn each_in_chain<E>(
  pager: Pager,
  first: PageNumber,
  kind: Kind,
  visit: fn(PageNumber, Page) fails E,
) {
  var number = first, visited = 0
  while number != 0 {
    visited += 1
    if visited > pager.page_count { fail Damaged { reason: "the chain from page {first} loops" } }
    page = read_node(pager, number, kind)
    visit(number, page)
    number = node.header(page).link
  }
}

fn link_of(pager: Pager, number: PageNumber, kind: Kind) -> PageNumber {
  node.header(read_node(pager, number, kind)).link
}

fn read_node(pager: Pager, number: PageNumber, kind: Kind) -> Page {
  page = pager.read(number)
  if node.header(page).kind != kind {
    fail Damaged { reason: "page {number} isn't of the kind {kind.name}" }
  }

  page
}
