import system { FakeDisk }
import ./node { Cell }
import ./store

with Fs, Disk, FileInfo, FileControl = FakeDisk.new()

// Audits a tree after `spoil` has changed it. The root is over the leaves 3 and 4, page 5 holds a
// long value, and page 6 is free.
fn audit_after<E>(spoil: fn(edit Pager) fails E) -> Census {
  var opened = store.open_or_create("db")
  opened.commit((edit pager) => {
    for key in ["a", "b", "c", "d", "e"] { tree.put(edit pager, key, [7; 900]) }
    for key in ["f", "g"] { tree.put(edit pager, key, [7; 2000]) }
    _ = tree.delete(edit pager, "g")
    spoil(edit pager)
  })

  run(opened.pager)
}

test "a sound tree is counted" {
  expect audit_after(_ => {}) == Census { keys: 6, levels: 2, pages: 6, free_pages: 1 }
}

test "a key that's repeated, or in the wrong leaf, is found" {
  (number, slot, key) = each((3, 0, "a"), (3, 2, "d"), (4, 0, "b"))
  expect audit_after(
    (edit pager) => pager.change(u32(number), :insert(slot, Cell { key, value: [0] }))
  ) fails Damaged { reason } and reason == "page {number} has a key out of order"
}

test "a page that's lost, or used twice, is found" {
  if each(true, false) {
    expect audit_after((edit pager) => pager.change(space.free_list_page, :link(0))) fails Damaged {
      reason: "page 6 is neither in use nor free",
    }
  } else {
    twin = Cell { key: "", value: [1, 5, 0, 0, 0] }
    expect audit_after((edit pager) => pager.change(3, :insert(0, twin))) fails Damaged {
      reason: "page 5 is used twice",
    }
  }
}

test "a branch that has lost its first child, or leads back to itself, is found" {
  if each(true, false) {
    expect audit_after((edit pager) => pager.change(tree.root, :remove(0))) fails Damaged {
      reason: "page 2 doesn't start at its lowest key",
    }
  } else {
    expect audit_after((edit pager) => pager.change(tree.root, :overwrite(0, [
      2, 0, 0, 0,
    ]))) fails Damaged { reason: "page 2 is out of place in the tree" }
  }
}
