import io
import system { FakeDisk }
import ./tree

with Fs, Disk, FileInfo, FileControl = FakeDisk.new()

fn store_with(folder: Path, values: [Str]) -> Store {
  var opened = store.create(folder)
  for value in values {
    opened.commit((edit pager) => tree.put(edit pager, "a", value))
  }

  opened
}

// Each of these logs changes the same two pages as the store's own.
test "a rehearsal notices a page with another byte, or at another generation" {
  opened = store_with("db", ["1", "2"])
  expect rehearse_recovery(opened) succeeds
  values: List<Str> = each(["1", "3"], ["2"], ["1"])
  _ = store_with("other", values)
  io.save("db/log", io.read("other/log"))
  expect rehearse_recovery(opened) fails Broken.pages_differ
}
