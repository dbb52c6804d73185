type Short = List<u8> where it.size <= 300
type NodeStep = insert(u8, Short, Short) | remove(u8) | overwrite(u8, u8) | repack(u8)

fn empty_leaf() -> Page {
  var page = blank_page
  format(edit page, Header { kind: :leaf }, [])
  page
}

test "the layout, worked by hand" {
  var page = blank_page
  format(edit page, Header { kind: :branch, level: 2, link: 7 }, [Cell { key: "k", value: "vw" }])
  expect page[..12] == [2, 2, 1, 0, 0xe9, 0x0f, 7, 0, 0, 0, 0xe9, 0x0f]
  expect page[12..0xfe9].all(byte => byte == 0)
  expect page[0xfe9..] == [1, 0, 2, 0, 'k', 'v', 'w']
}

test "a node agrees with a plain list of cells" (steps: List<NodeStep>) {
  var page = empty_leaf(), model = List<(List<u8>, List<u8>)>()
  for step in steps {
    match step {
      :insert(place, key, value) => if 6 + key.size + value.size <= gap_bytes(page) {
        slot = Int(place) % (model.size + 1)
        insert(edit page, slot, Cell { key, value })
        model.insert(slot, (key, value))
      }
      :remove(place) => if model.size > 0 {
        remove(edit page, Int(place) % model.size)
        _ = model.remove(Int(place) % model.size)
      }
      :overwrite(place, byte) => if model.size > 0 {
        slot = Int(place) % model.size
        model[slot].1.fill(byte)
        overwrite(edit page, slot, model[slot].1)
      }
      :repack(kept) => {
        model.truncate(kept)
        repack(edit page, model.size)
        expect gap_bytes(page) == capacity - used_bytes(page)
      }
    }

    expect cells(page).map(found => (found.key.list(), found.value.list())) == model
    expect used_bytes(page) == model.sum(pair => 6 + pair.0.size + pair.1.size)
  }
}

test "search finds a key, or the slot where it belongs" {
  var page = empty_leaf()
  push_all(edit page, [Cell { key: "b", value: "" }, Cell { key: "d", value: "" }])
  expect search(page, "a") == (0, false) and search(page, "b") == (0, true)
  expect search(page, "c") == (1, false) and search(page, "d") == (1, true)
  expect search(page, "da") == (2, false)
}

test "a cell may fill the node exactly, and no more" {
  var page = empty_leaf()
  expect insert(edit page, 0, Cell { key: "k", value: blank_page[..capacity - 6] }) fails _
  insert(edit page, 0, Cell { key: "", value: blank_page[..capacity - 6] })
  expect gap_bytes(page) == 0
}

test "a slot that isn't there is refused" {
  var page = empty_leaf()
  expect insert(edit page, 1, Cell { key: "", value: "" }) fails Malformed {}
  expect remove(edit page, 0) fails Malformed {}
  expect overwrite(edit page, 0, "") fails Malformed {}
  expect repack(edit page, 1) fails Malformed {}
}
