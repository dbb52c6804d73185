import random
import system { FakeDisk }
import ./audit
import ./operations { OperationKind }
import ./store

with Fs, Disk, FileInfo, FileControl = FakeDisk.new()

type Entries = List<(List<u8>, List<u8>)>
type Model = Map<List<u8>, List<u8>>

// Long keys make a tree of several levels out of a few dozen entries.
fn key_for(id: Int) -> List<u8> {
  if id == 0 { return [] }
  "{id * 37 % 101}.{id}".pad_end([0, 40, 700, max_key_size][id % 4], '-').into_bytes()
}

fn entries(pager: Pager) -> Entries {
  var found: Entries = []
  scan(pager, (key, value) => found.push((key.list(), value.list())))
  found
}

fn expect_same(pager: Pager, model: Model) {
  expect entries(pager) == model.keys().sorted().map(key => (key, model[key]))
  for key, value in model { expect get(pager, key) == value }
  expect audit.run(pager).keys == model.size
}

fn depth(pager: Pager) -> Int { Int(node.header(pager.read(root)).level) + 1 }

test "an empty store has no keys" {
  opened = store.open_or_create("db")
  expect get(opened.pager, "a") is none and entries(opened.pager).is_empty()
}

test "the tree agrees with a map, before and after recovery" (seed: u32) {
  var opened = store.open_or_create("db", log_limit: 100_000)
  var model: Model = Map()
  var rng = random.new(seed)
  for _ in 0..12 {
    opened.commit(
      (edit pager) => for _ in 0..10 {
        key = key_for(rng.below(80))
        value = rng.bytes([0, 8, 8, 300, 1004, 1005, 5000][rng.below(7)])
        put(edit pager, key, value)
        model[key] = value
      }
    )
  }

  expect_same(opened.pager, model)
  expect depth(opened.pager) >= 2 and get(opened.pager, "absent") is none
  _ = take opened
  expect_same(store.snapshot("db").pager, model)
}

test "keys may come in rising or falling order" {
  var opened = store.open_or_create("db"), model: Model = Map()
  is_rising = each(true, false)
  opened.commit(
    (edit pager) => for i in 0..60 {
      key = (if is_rising { i } else { 60 - i }).zero_pad(max_key_size).into_bytes()
      put(edit pager, key, "value")
      model[key] = "value".bytes
    }
  )

  expect_same(opened.pager, model)
  expect depth(opened.pager) >= 4
}

// The pages that a new store takes for these keys, in this order.
fn pages_for(keys: [Text]) -> Int {
  var opened = store.open_or_create("db"), model: Model = Map()
  opened.commit(
    (edit pager) => for key in keys {
      put(edit pager, key, "v")
      model[copy key.bytes] = "v".bytes
    }
  )

  expect_same(opened.pager, model)
  opened.pager.page_count
}

test "long keys that fall, among shorter ones, take no more than a page each" {
  rising = List.filled_by(90, i => i.zero_pad(900))
  falling = List.filled_by(200, i => 64.zero_pad(900) + (200 - i).zero_pad(100))
  expect pages_for(rising + falling) <= 290
}

// The fewest cells that this node, or any below it, has.
fn fewest_cells(pager: Pager, page: Page) -> Int {
  var fewest: Int = node.count(page)
  if node.header(page).level > 0 {
    for slot in 0..node.count(page) {
      fewest = min(fewest, fewest_cells(pager, read_child(pager, page, slot)))
    }
  }

  fewest
}

test "in any order and of any lengths, new keys take no more than a page each" (seed: u32) {
  var rng = random.new(seed), keys = Set<Text>()
  for _ in 0..4 {
    (place, order) = (rng.below(10), rng.below(3))
    shortest = [10, 600, 800, 900, max_key_size][rng.below(5)]
    for i in 0..30 {
      size = shortest + rng.below(max_key_size - shortest + 1)
      keys.add("{place}.{[100 + i, 999 - i, rng.below(1000)][order]}".pad_end(size, '-'))
    }
  }

  expect pages_for(keys.keys()) <= keys.size

  // That bound holds at any size if every node has two cells.
  found = store.snapshot("db")
  expect fewest_cells(found.pager, found.pager.read(root)) >= 2
}

test "whatever is faulty, the tree agrees with a map as it grows, and shrinks to nothing" (
  seed: u32,
  faulty: List<OperationKind>,
) {
  var opened = store.open_or_create("db"), model: Model = Map(), rng = random.new(seed)
  opened.plant_faults(faulty)
  for delete_percent in [10, 50, 90] {
    opened.commit(
      (edit pager) => for _ in 0..100 {
        key = key_for(rng.below(80))
        if rng.below(100) < delete_percent {
          expect delete(edit pager, key) == (model.swap_remove(key) is not none)
        } else {
          value = rng.bytes([0, 8, 300, 5000][rng.below(4)])
          put(edit pager, key, value)
          model[key] = value
        }
      }
    )

    expect_same(opened.pager, model)
  }

  opened.commit((edit pager) => for key, _ in model { expect delete(edit pager, key) })
  expect entries(opened.pager).is_empty() and depth(opened.pager) == 1

  expect opened.pager.tally.unplanned_mismatches == 0

  written = copy opened.pager.logger.changed
  _ = take opened
  expect store.snapshot("db").pager.logger.changed == written
}
