import random
import system { FakeDisk }
import ./page { Damaged }
import ./store as stores

with Fs, Disk, FileInfo, FileControl = FakeDisk.new()

fn with_pager<E>(work: fn(edit Pager) fails E) {
  var opened = stores.open_or_create("db")
  opened.commit((edit pager) => {
    space.start(edit pager)
    work(edit pager)
  })
}

test "a value of any size reads back, and takes no more pages than it needs" {
  (size, pages) = each((0, 0), (99, 0), (100, 1), (4064, 1), (4065, 2), (20_000, 5))
  var rng = random.new(1)
  value = rng.bytes(size)
  with_pager((edit pager) => {
    stored = store(edit pager, value, 100)
    expect load(pager, stored) == value
    expect overflow_pages(pager, stored).size == pages
  })
}

test "freed pages are reused, and their generations go on" {
  with_pager((edit pager) => {
    release(edit pager, store(edit pager, [1; 9000], 100))
    stored = store(edit pager, [2; 9000], 100)
    expect load(pager, stored) == [2; 9000] and pager.page_count == 4
    expect overflow_pages(pager, stored).all(number => pager.version(number).generation == 3)
  })
}

test "a chain that loops, or leads to a free page, is refused" {
  with_pager((edit pager) => {
    stored = store(edit pager, [1; 200], 100)
    pager.change(2, :link(2))
    expect load(pager, stored) fails Damaged { reason: "the chain from page 2 loops" }
    space.release(edit pager, 2)
    expect load(pager, stored) fails Damaged { reason: "page 2 isn't of the kind overflow" }
  })
}
